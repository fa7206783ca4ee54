// Goes through the records of a search's candidates, oldest first, and reads no further than it's
// asked to.
import ../files/index { Run }
import ../storage/disk { Disk, Reader }
import ../storage/table { Rows, Table }
import ./gather

// Which files a walk visits. The runs are read side by side, for the files that are in all of them.
pub type Route = every_file | listed(List<Int>) | shared_by(List<Run>)

pub spec fn Route.has(self, store: Disk, id: Int) -> Bool {
  match self {
    :every_file => true
    :listed(ids) => ids.has(id) and gather.are_rising(ids)
    :shared_by(runs) => runs.all(run => run.has(store, id))
  }
}

// With no runs, nothing is ruled out.
pub fn along(take runs: List<Run>) -> Route {
  if runs.is_empty() { :every_file } else { :shared_by(runs) }
}

// It's done with the ids below `start`, and `passed` is how many of a list's it has gone by.
pub type Walk {
  pub readonly rows: Rows,
  pub readonly route: Route,
  pub readonly start: Int,
  passed: Size = 0,
}

pub spec fn Walk.is_sound(self, store: Disk) -> Bool {
  ids = @rows.table.ids(store)
  @rows.is_sound(store) and match @route {
    :every_file => @rows.ahead(store) is some(rest)
      and gather.are_rising(rest)
      and (every id in rest { id >= @start and ids.has(id) })
      and every id in ids { id < @start or rest.has(id) }
    :listed(listed) => every id in listed.first_items(@passed) { id < @start }
    :shared_by(_) => true
  }
}

// Starts just before the first of the route's files whose id isn't below `start`.
pub fn Walk.new(records: Table, take route: Route, start: Int, edit reader: Reader) -> Walk {
  from route, reader

  spec store = old reader.disk
  claim result.rows.table == records and result.start == start
  claim identical(result.route, old route)
  claim if records.is_sound(store) { result.is_sound(store) }

  proof if records.is_sound(store) { records.ids_rise(store) }
  var rows = records.rows(edit reader)
  if route is :every_file { rows.skip_to(edit reader, start) }
  Walk { rows, route, start }
}

// Moves `rows` to the next file, and returns its id.
pub inline fn Walk.next(edit self, edit reader: Reader) -> Int? {
  spec store = old reader.disk
  spec records = old @rows.table
  claim @rows.table == records
  claim if (old self).is_sound(store) and result is some(id) {
    @is_sound(store)
      and old @start <= id
      and @start == id + 1
      and records.ids(store).has(id)
      and records.row(store, id) == @rows.row()
  }

  // No file on the route is skipped.
  claim every id: Size {
    if (old self).is_sound(store) and (old @route).has(store, id) and records.ids(store).has(id) {
      @route.has(store, id) and (id < old @start or (result is some(next) and next <= id))
    }
  }

  next = try match edit @route {
    :every_file => @rows.next(edit reader)
    :listed(ids) => visit(edit @rows, edit reader, try first_listed(ids, edit @passed, @start))
    :shared_by(runs) =>
      visit(edit @rows, edit reader, try first_shared(edit runs, edit reader, @start))
  }

  @start = next + 1
  next
}

fn visit(edit rows: Rows, edit reader: Reader, id: Int) -> Int {
  rows.go_to(edit reader, id)
  id
}

fn first_listed(ids: [Int], edit passed: Size, start: Int) -> Int? {
  while ids.get(passed) is some(id) and id < start { passed += 1 }
  ids.get(passed)
}

// Each run skips to where the one before it has got, until they all stay at one id.
fn first_shared(edit runs: List<Run>, edit reader: Reader, start: Int) -> Int? {
  spec store = old reader.disk
  claim if result is some(first) { first >= start }
  claim every id: Size {
    if (old runs).all(run => run.has(store, id)) {
      runs.all(run => run.has(store, id))
        and (id < start or (result is some(first) and first <= id))
    }
  }

  var reached = start, at = 0, agreed = 0
  while agreed < runs.size {
    invariant reached >= start and every id: Size {
      if (old runs).all(run => run.has(store, id)) {
        runs.all(run => run.has(store, id)) and (id < start or reached <= id)
      }
    }

    next = try runs[at].first_from(edit reader, reached)
    agreed = if next == reached { agreed + 1 } else { 1 }
    reached = next
    at = (at + 1) % runs.size
  }

  reached
}
