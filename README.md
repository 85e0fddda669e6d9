# Valid Ready Beat Auditor

An HTTP service that audits traces of a valid/ready handshake. So far, an engineer can sign up and
upload a pair of traces with `POST /audits`.
