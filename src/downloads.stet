// The routes that send an audit's files.
import error
import server/attachments { File }
import server/http { Request, SignedIn }
import server/verbs { Verbs }
import ./audits
import ./state { Audit, database }

table Download | file_name: Str | media_type: Str {
  sender       | "sender.csv"   | "text/csv"
  receiver     | "receiver.csv" | "text/csv"
  report       | "report.json"  | "application/json"
  findings     | "findings.csv" | "text/csv"
}

pub fn add_routes(edit router: http.Router<Text>) {
  router.stream("GET /audits/:id/sender", send)
  router.stream("GET /audits/:id/receiver", send)
  router.stream("GET /audits/:id/report", send)
  router.stream("GET /audits/:id/findings", send)
}

fn send(caller: SignedIn<Text>, edit out: http.Stream, request: Request, id: Str) {
  download = Download.from_name(request.route().trim_prefix("/audits/:id/"))
    else panic("each route ends with its download's name")
  file = file_of(audits.find(caller, request, id), download)
  folder = database.upload_folder()
  attachments.send(request, folder, file, download.media_type, download.file_name, edit out)
}

fn file_of(audit: Audit, download: Download) -> File {
  match (download, audit.outcome()) {
    (:sender, _) => audit.sender
    (:receiver, _) => audit.receiver
    (:report, :done(_, report, _)) => report
    (:report, _) => fail no_report("only an audit that's done has a report")
    (:findings, :done(_, _, findings)) =>
      findings else fail no_report("this audit is too old to have a findings file")
    (:findings, _) => fail no_report("only an audit that's done has a findings file")
  }
}

fn no_report(why: error.Sentence) -> error.Error { error.conflict(why, code: "no_report") }
