// Pages at the edges of leaves, and far apart.
const far = 1 << 40
const pages: List<Page> = [0, 1, 62, 63, 64, 65, 127, 128, 640, far, far + 1, Int.max_value()]

type Pick = Int where 0 <= it < 12
type Step = put(Pick, u8) | drain(Pick, Pick) | halve_and_drop_odd(Pick, Pick)

fn walk(table: PageMap<u8>, first: Page, end: Page) -> List<(Int, u8)> {
  var visited = List<(Int, u8)>(), from = first
  while table.first_stretch(from, end) is some(found) {
    for i, value in found.values { visited.push((found.first + i, value)) }
    from = found.first + found.values.size
  }

  visited
}

test "a PageMap agrees with a plain Map" (steps: List<Step>) {
  var table = PageMap<u8>.new(), model = Map<Int, u8>()
  for step in steps {
    match step {
      :put(pick, value) => {
        table.put(pages[pick], value)
        model[pages[pick]] = value
      }
      :drain(from, to) => {
        drained = walk(table, pages[from], pages[to])
        table.remove_in(pages[from], pages[to])
        inside = model.keys().filter(page => pages[from] <= page < pages[to]).sorted()
        expect drained == inside.map(page => (page, model[page]))
        model.retain((page, _) => not inside.has(page))
      }
      :halve_and_drop_odd(from, to) => {
        count = model.count((page, value) => pages[from] <= page < pages[to] and value > 0)
        expect table.update_in(pages[from], pages[to], value => value / 2) == count
        for (page, value) in walk(table, pages[from], pages[to]) {
          if value % 2 == 1 { table.remove_in(page, page + 1) }
        }

        for page in model.keys().filter(page => pages[from] <= page < pages[to]) {
          model[page] /= 2
          if model[page] % 2 == 1 { model.swap_remove(page) }
        }
      }
    }

    expect pages.all(page => table.get(page) == model.get(page))
    expect table.order.keys() == table.leaves.keys().sorted()
    expect table.leaves.all((_, leaf) => leaf.present != 0)
  }
}

test "a negative page is never there" {
  var table = PageMap<u8>.new()
  table.put(63, 1)
  expect table.get(each(-1, Int.min_value())) is none
}
