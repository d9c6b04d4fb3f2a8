// Lemmas about splitting a text into lines.

part of lines

pub spec fn is_ended(text: [u8]) -> Bool { text.is_empty() or text[text.size - 1] == '\n' }

pub proof fn is_one_line(line: [u8]) {
  require not line.has('\r') and not line.has('\n')
  claim split_lines(line + ['\r', '\n']) == [line]
}

pub proof fn splits_apart(front: [u8], back: [u8]) {
  require is_ended(front)
  decreases front.size
  claim split_lines(front + back) == split_lines(front) + split_lines(back)

  if front.find_where(byte => byte is '\r' | '\n') is some(end) {
    prove (front + back).find_where(byte => byte is '\r' | '\n') == end
    next = end + if front[end] == '\r' and front[end + 1] == '\n' { 2 } else { 1 }
    splits_apart(front[next..], back)
  }
}

pub proof fn splits_back(lines: [Line]) {
  spec text = lines.flat_map(line => line.bytes + ['\r', '\n'])

  decreases lines.size

  claim is_ended(text) and split_lines(text) == lines.map(line => line.bytes)

  if lines.last() is some(last) {
    front = lines[..lines.size - 1]
    splits_back(front)
    is_one_line(last)
    splits_apart(front.flat_map(line => line.bytes + ['\r', '\n']), last.bytes + ['\r', '\n'])
  }
}
