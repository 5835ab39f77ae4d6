part of script

proof fn splits_back(lines: [List<u8>]) {
  require every line in lines { is_rule(line) }
  claim lines.flat_map(line => line + ['\n']).line_list() == lines

  if lines.size > 0 {
    rest = lines[1..].flat_map(line => line + ['\n'])
    prove lines.flat_map(line => line + ['\n']) == lines[0] + ['\n'] + rest
    splits_off(lines[0], rest)
    splits_back(lines[1..])
  }
}

proof fn splits_off(line: [u8], rest: [u8]) {
  require is_rule(line)
  claim (line + ['\n'] + rest).line_list() == [line] + rest.line_list()

  text = line + ['\n'] + rest
  prove text.find_or_end('\n') == line.size
  prove text[..line.size] == line and text[line.size + 1..] == rest
}
