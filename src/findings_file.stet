// Writes every finding as CSV. A field is a word, a number or hex, so none needs quotes.
part of reports

const csv_header = "side,cycle,fault,cause,payload,other_cycle,other_payload,diff\n"

pub fn Report.findings_csv(self) -> Text {
  proved require @beats.is_in_cycle_order()
    and @sender_flags.is_in_cycle_order()
    and @receiver_flags.is_in_cycle_order()

  var csv: Text = csv_header
  add_lines(edit csv, :sender, @beats, @sender_flags)
  add_lines(edit csv, :receiver, @beats, @receiver_flags)
  csv
}

fn add_lines(edit csv: Text, side: Side, beats: Matching, flags: Flags) {
  proved require beats.is_in_cycle_order() and flags.is_in_cycle_order()

  for place in places_of_findings(side, beats, flags) {
    it = finding_at(place, side, beats, flags)
    other_cycle: Text = if it.other_cycle is some(cycle) { "{cycle}" } else { "" }
    csv.add("{side.name},{it.cycle},{it.fault.name},{it.cause?.name else ""},{it.payload else ""},")
    csv.add("{other_cycle},{it.other_payload else ""},{it.diff else ""}\n")
  }
}
