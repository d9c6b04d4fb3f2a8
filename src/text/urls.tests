test url_value {
  "https://example.org/a,b;c?d=%20"  => "https://example.org/a,b;c?d=%20"
  "https://example.org/\\n\r\nTEL:1" => "https://example.org/%5Cn%0ATEL:1"
}
