part of script

proof fn splits_back(lines: [List<u8>]) {
  require every line in lines { is_rule(line) }
  claim lines.flat_map(line => line + ['\n']).line_list() == lines

  if lines.size > 0 {
    rest = lines[1..].flat_map(line => line + ['\n'])
    prove lines.flat_map(line => line + ['\n']) == lines[0] + ['\n'] + rest
    splits_back(lines[1..])
  }
}
