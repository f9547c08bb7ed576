import ./request as requests
import ./samples { sample_request, source }

fn status_for(datagram: [u8]) -> Status? { answer(try requests.parse(datagram), source)?.status }

// Returns the status for a good OPTIONS request, once `part` has been replaced in it.
fn status_with(part: Str, replacement: Str) -> Status? {
  status_for(sample_request("OPTIONS", "sip:office").replace(part, replacement))
}

test status_with {
  "OPTIONS sip:office SIP/2.0", "OPTIONS sip:office SIP/3.0" => :unsupported_version
  "OPTIONS sip:office SIP/2.0", "OPTIONS sip:office sip/2.0" => :ok
  "Call-ID: call-1\r\n", ""                                  => :bad_request
  "Call-ID: call-1", "Call-ID:"                              => :bad_request
  "Max-Forwards: 70", "t: <sip:other@office>"                => :bad_request
  "Max-Forwards: 70", "not a header"                         => :bad_request
  "Max-Forwards: 70", "Require: 100rel"                      => :ok
  "Max-Forwards: 70", "Max-Forwards: 0"                      => :ok
  "7 OPTIONS", "7 INVITE"                                    => :bad_request
  "7 OPTIONS", "seven OPTIONS"                               => :bad_request
  "7 OPTIONS", "4294967295 OPTIONS"                          => :ok
  "7 OPTIONS", "4294967296 OPTIONS"                          => :bad_request
  "Content-Length: 0\r\n", ""                                => :ok
  "Content-Length: 0", "Content-Length: -1"                  => :bad_request
  "Content-Length: 0\r\n\r\n", "l: 4\r\n\r\nv=0\n"           => :ok
  "Content-Length: 0\r\n\r\n", "l: 2\r\n\r\nv=0\n"           => :ok
  "Content-Length: 0\r\n\r\n", "l: 5\r\n\r\nv=0\n"           => :bad_request
  "\r\n\r\n", "\r\n"                                         => :bad_request
}
