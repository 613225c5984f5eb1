test is_dangerous {
  "POST /arm HTTP/1.1\r\n"                      => true
  "POST /shots/s1/fire HTTP/1.1\r\n"            => true
  "POST /left/shots/s1/fire?key=a HTTP/1.1\r\n" => true
  "POST /disarm HTTP/1.1\r\n"                   => false
  "POST /fire/disarm?next=/arm HTTP/1.1\r\n"    => false
  "GET /shots/fire HTTP/1.1\r\n"                => false
}
