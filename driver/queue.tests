type Step = join(Lines) | leave(Lines) | serve

test "the queue agrees with a plain list" (steps: List<Step>, among: Lines) {
  var queue = Queue.new(), list = List<Int>()
  for step in steps {
    match step {
      :join(lines) => {
        queue.join(lines)
        for line in 0..32 {
          if has(lines, line) { list.push_unique(line) }
        }
      }
      :leave(lines) => {
        queue.leave(lines)
        list.retain(line => not has(lines, line))
      }
      :serve => if queue.first() is some(line) {
        queue.leave(only(line))
        list.remove(0)
      }
    }

    expect queue.first() == list.first()
    expect queue.first(among) == list.first_where(line => has(among, line))
  }
}
