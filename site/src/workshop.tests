import ./samples { copy_of }

type Across = Int where 58 <= it <= 62
type Step = add_house | remove_house | copy_street | drag(List<Across>) | undo | redo

test "Undo and Redo go as a plain list of drafts says" (steps: List<Step>) {
  var workshop = Workshop(Draft.first()), line: List<Draft> = [Draft.first()], at = 0
  for step in steps {
    var next = copy line[at]
    match step {
      :add_house | :remove_house | :copy_street => {
        change = match step {
          :add_house => Edit.add_house
          :remove_house => Edit.remove_house
          else => Edit.replace(copy_of(12))
        }

        workshop.make(change)
        next.apply(change)
      }
      :drag(path) => {
        // It's left unfinished, for whatever comes next to finish.
        workshop.finish_step()
        for x in path { workshop.add_to_step(:move(:transmitter(0), x, 70)) }
        if path.last() is some(x) { next.apply(:move(:transmitter(0), x, 70)) }
      }
      :undo => {
        workshop.undo()
        at = max(at - 1, 0)
      }
      :redo => {
        workshop.redo()
        at = min(at + 1, line.size - 1)
      }
    }

    if step is not (:undo | :redo) and next != line[at] {
      line.truncate(at + 1)
      line.push(next)
      at += 1
    }

    expect workshop.draft == line[at]
    expect workshop.can_undo() == (at > 0) and workshop.can_redo() == (at < line.size - 1)
  }
}

test "Undo goes back over every edit, however many there were" {
  var workshop = Workshop(Draft.first())
  for count in 0..1500 { workshop.make(:rename("{count}")) }
  for _ in 0..1500 { workshop.undo() }
  expect workshop.draft == Draft.first()
}
