// Sample messages that several modules' tests share.

// Ends each line as SIP does, and adds the blank line that follows the headers.
pub fn message(lines: [Str]) -> Text { lines.join("\r\n") + "\r\n\r\n" }

pub const via = "Via: SIP/2.0/UDP 127.0.0.1:5070;branch=z9hG4bK1"

pub fn sample_request(method: Str, uri: Str) -> Text {
  message([
    "{method} {uri} SIP/2.0",
    via,
    "Max-Forwards: 70",
    "From: <sip:caller@office>;tag=1",
    "To: <sip:called@office>",
    "Call-ID: call-1",
    "CSeq: 7 {method}",
    "Content-Length: 0",
  ])
}
