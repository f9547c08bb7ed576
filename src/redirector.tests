import ./request as requests
import ./samples { directory_of, sample_request, source }

const names = `"Ann": {"ring": ["sip:ann@desk"]}, "josé": {"ring": ["sip:jose@desk"]}, "bob": {}`

fn status_for(datagram: [u8]) -> Status? {
  answer(directory_of(names), try requests.parse(datagram), source, Moment.epoch())?.status
}

fn status_of(method: Str, target: Str) -> Status? { status_for(sample_request(method, target)) }

test status_of {
  "INVITE", "sip:ann@office"                   => :moved
  "INVITE", "SIP:ANN@10.0.0.1:5060;user=phone" => :moved
  "INVITE", "sip:JOS%C3%89@office"             => :moved
  "INVITE", "sip:bob@office"                   => :unavailable
  "INVITE", "sip:zoe@office"                   => :not_found
  "INVITE", "sip:%ff@office"                   => :not_found
  "INVITE", "sip:office"                       => :not_found
  "INVITE", "sip:ann@"                         => :bad_request
  "INVITE", "sips:ann@office"                  => :unsupported_scheme
  "INVITE", "tel:5550100"                      => :unsupported_scheme
  "OPTIONS", "sip:office"                      => :ok
  "OPTIONS", "sip:ann@office"                  => :moved
  "OPTIONS", "sip:zoe@office"                  => :not_found
  "BYE", "sip:ann@office"                      => :method_not_allowed
  "invite", "sip:ann@office"                   => :method_not_allowed
  "ACK", "sip:ann@office"                      => none
}

// Overwrites parts of a real request, so that the damage reaches past the first checks.
test "a damaged request can't add a line to its reply" (edits: List<(u8, u8, List<u8>)>) {
  var datagram = sample_request("INVITE", "sip:ann@office").into_bytes()
  for (position, size, replacement) in edits {
    start = min(Int(position), datagram.size)
    end = min(start + size % 8, datagram.size)
    datagram = concat([datagram[..start], replacement, datagram[end..]])
  }

  request = requests.parse(datagram) else return
  reply = answer(directory_of(names), request, source, Moment.epoch()) else return
  for header in reply.routing + reply.identity {
    expect not header.value.has('\r') and not header.value.has('\n')
  }
}

// Returns the status for a good OPTIONS request, once `part` has been replaced in it.
fn status_with(part: Str, replacement: Str) -> Status? {
  status_for(sample_request("OPTIONS", "sip:office").replace(part, replacement))
}

test status_with {
  "OPTIONS sip:office SIP/2.0", "OPTIONS sip:office SIP/3.0" => :unsupported_version
  "OPTIONS sip:office SIP/2.0", "OPTIONS sip:office sip/2.0" => :ok
  "Call-ID: call-1\r\n", ""                                  => :bad_request
  "Call-ID: call-1", "Call-ID:"                              => :bad_request
  "Max-Forwards: 70", "t: <sip:other@office>"                => :bad_request
  "Max-Forwards: 70", "not a header"                         => :bad_request
  "Max-Forwards: 70", "Require: 100rel"                      => :ok
  "Max-Forwards: 70", "Max-Forwards: 0"                      => :ok
  "7 OPTIONS", "7 INVITE"                                    => :bad_request
  "7 OPTIONS", "seven OPTIONS"                               => :bad_request
  "7 OPTIONS", "4294967295 OPTIONS"                          => :ok
  "7 OPTIONS", "4294967296 OPTIONS"                          => :bad_request
  "Content-Length: 0\r\n", ""                                => :ok
  "Content-Length: 0", "Content-Length: -1"                  => :bad_request
  "Content-Length: 0\r\n\r\n", "l: 4\r\n\r\nv=0\n"           => :ok
  "Content-Length: 0\r\n\r\n", "l: 2\r\n\r\nv=0\n"           => :ok
  "Content-Length: 0\r\n\r\n", "l: 5\r\n\r\nv=0\n"           => :bad_request
  "\r\n\r\n", "\r\n"                                         => :bad_request
}
