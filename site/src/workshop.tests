import ./samples { copy_of, tweaked }

type Across = Int where 58 <= it <= 62
type Step = add_house | remove_house | copy_street | drag(List<Across>) | undo | redo

test "Undo and Redo go as a plain list of drafts says" (steps: List<Step>) {
  var workshop = Workshop(Draft.first()), line: List<Draft> = [Draft.first()], at = 0
  for step in steps {
    var next = copy line[at]
    match step {
      :add_house | :remove_house => {
        change = if step is :add_house { Edit.add_house } else { Edit.remove_house }
        workshop.make(change)
        next.apply(change)
      }
      :copy_street => {
        workshop.replace(copy_of(12))
        next = copy_of(12)
      }
      :drag(path) => {
        // It's left unfinished, for whatever comes next to finish.
        workshop.finish_step()
        for x in path { workshop.add_to_step(:move(:transmitter(0), x, 70)) }
        if path.last() is some(x) { next.apply(:move(:transmitter(0), x, 70)) }
      }
      :undo => {
        workshop.undo()
        at = max(at - 1, 0)
      }
      :redo => {
        workshop.redo()
        at = min(at + 1, line.size - 1)
      }
    }

    if step is not (:undo | :redo) and next != line[at] {
      line.truncate(at + 1)
      line.push(next)
      at += 1
    }

    expect workshop.draft == line[at]
    expect workshop.can_undo() == (at > 0) and workshop.can_redo() == (at < line.size - 1)
  }
}

test "Undo goes back over every edit, however many there were" {
  var workshop = Workshop(Draft.first())
  for count in 0..1500 { workshop.make(:rename("{count}")) }
  for _ in 0..1500 { workshop.undo() }
  expect workshop.draft == Draft.first()
}

test "a copy loses work if the name, a house or the sky differs, but not for spaces or order" {
  incoming = tweaked([:rename("Mine"), :add_landmark(:blimp), :add_landmark(:church)])
  var workshop = Workshop(incoming)
  workshop.make(:rename(" Mine "))
  expect not workshop.would_lose_work(incoming)

  // The blimp is taken away and put back, so it's now after the church.
  place = incoming.place_of(:landmark(0)) else panic("there's no blimp")
  for change in [Edit.remove(:landmark(0)), :add_landmark(:blimp)] { workshop.make(change) }
  workshop.make(:move(:landmark(1), place.x, place.y))
  expect workshop.draft.street != incoming.street and not workshop.would_lose_work(incoming)

  workshop.make(each(Edit.rename("mine"), :set_start(2, 7), :move(:landmark(0), 1, 0)))
  expect workshop.would_lose_work(incoming)
}

test "the first draft is work to lose once it has a name of its own, or any other edit" {
  var workshop = Workshop(Draft.first())
  workshop.make(each(Edit.rename("Mine"), :add_house, :add_transmitter))
  expect workshop.would_lose_work(copy_of(1))
  workshop.undo()
  expect not workshop.would_lose_work(copy_of(1))
}
