import ./samples { message }

fn headers_of(lines: [Str]) -> List<Text> {
  request = parse(message(lines)) else panic("not a request")
  request.headers.map(header => "{header.field.title}={header.value.utf8_lossy()}")
}

const start = "INVITE sip:ann@office SIP/2.0"

test "a header's name can be short, and in any case" {
  expect headers_of([start, "V: a", "f:b", "t : c", "i: d", "cSEQ:\t1 INVITE ", "L: 0"])
    == ["Via=a", "From=b", "To=c", "Call-ID=d", "CSeq=1 INVITE", "Content-Length=0"]
}

test "repeated headers keep their order, and unknown ones are ignored" {
  expect headers_of([start, "Via: a, b", "Subject: x", "Record-Route: r", "v: c", "Via: a"])
    == ["Via=a, b", "Record-Route=r", "Via=c", "Via=a"]
}

test "a header can go on over several lines" {
  expect headers_of([start, "Via:", " a,", "\t b", "Subject: x", " Via: c", "To: d"])
    == ["Via=a, b", "To=d"]
}

test "lines may end with only a line feed, and the body isn't read as headers" {
  request = parse("\r\n{start}\nVia: a\n\nv: b\r") else panic("not a request")
  expect request.headers == [Header { field: :via, value: "a" }]
  expect request.method == "INVITE" and request.uri == "sip:ann@office"
}

test "what isn't a request isn't read" {
  datagram = each(
    "",
    "\r\n\r\n",
    "SIP/2.0 200 OK\r\nVia: a\r\n\r\n",
    "SIP/2.0 200 SIP/2.0\r\nVia: a\r\n\r\n",
    "GET / HTTP/1.1\r\nVia: a\r\n\r\n",
    "{start}\r\nVia: a\rContact: <sip:mallory@evil>\r\n\r\n",
  )
  expect parse(datagram) is none
}
