// Text with a path in it. A browser won't end a line after a slash unless it's told that it may.
pub view Breakable(text: Str) {
  parts = text.split('/').list()

  for at, part in parts key at {
    if at + 1 < parts.size { <span>"{part}/"</span><wbr/> } else { <span>{part}</span> }
  }
}
