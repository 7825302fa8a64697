// Pages at the edges of groups.
const pages: List<Page> = [0, 1, 62, 63, 64, 65, 127, 128, 640]

type Pick = Int where 0 <= it < 9
type Who = Int where 0 <= it < 8
type Step = add(Who, Pick) | remove(Who, Pick, Pick)

fn file_of(who: Who) -> Id<File> { Id.from_number(u64(who % 2)) }

fn loader_of(who: Who) -> Loader {
  Loader { space: Id.from_number(u64(who / 2 % 2)), shift: -(who / 4) }
}

test "LoadedHoles agrees with a plain Set, and keeps nothing that's empty" (steps: List<Step>) {
  var holes = LoadedHoles.new(), model = Set<(Who, Int)>()
  for step in steps {
    match step {
      :add(who, pick) => {
        holes.add(file_of(who), loader_of(who), pages[pick])
        model.add((who, pages[pick]))
      }
      :remove(who, from, to) => {
        holes.remove_in(file_of(who), loader_of(who), pages[from], pages[to])
        model.retain(each => not (each.0 == who and pages[from] <= each.1 < pages[to]))
      }
    }

    for who in 0..8 {
      for page in pages {
        listed = holes.loaders_of(file_of(who), page).count(each => each == loader_of(who))
        expect listed == Int(model.has((who, page)))
      }
    }

    expect holes.groups.all(
      (_, group) => not group.is_empty() and group.all((_, mask) => mask != 0)
    )
  }
}
