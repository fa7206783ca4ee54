// Why testing a plan's candidates finds what testing every file does.
part of livefolders

spec fn has_considered(
  before: [Entry],
  after: [Entry],
  wanted: Filter,
  id: Int,
  file: Record,
) -> Bool {
  if not wanted.accepts(file) { return after == before }
  after.last() is some(added)
    and after == before + [added]
    and added.id == id
    and file.value(record.name_id) == added.name.bytes
}

proof fn Volume.one_more_is_tested(
  self,
  before: [Entry],
  after: [Entry],
  wanted: Filter,
  ids: [Int],
  id: Int,
  file: Record,
) {
  require @are_matches(before, wanted, ids), has_considered(before, after, wanted, id, file)
  require records.row(@store, id) == file.bytes

  claim @are_matches(after, wanted, ids + [id])
}

proof fn Volume.candidates_are_enough(self, wanted: Filter, chosen: plan.Plan, ids: [Int]) {
  spec all = records.ids(@store)

  require @is_consistent(), chosen.covers(wanted, @schema, @store), chosen.is_among(ids, @store)
  require plan.are_rising(ids), every id in ids { all.has(id) }

  claim @matching(wanted, ids) == @matching(wanted, all)

  records.ids_rise(@store)
  prove every id in @matching(wanted, all) { ids.has(id) } by {
    prove all.has(id) and Size.of(id) is not none
  }

  same_members_sorted(@matching(wanted, ids), @matching(wanted, all), (a, b) => a < b)
}

proof fn Volume.each_match_is_listed_once(self, files: [Entry], wanted: Filter) {
  spec all = records.ids(@store)

  require records.is_sound(@store), @is_listing(files, wanted)

  claim every entry in files {
    all.has(entry.id) and @record_of(entry.id) is some(file) and wanted.accepts(file)
  }

  claim plan.are_rising(files.map(entry => entry.id))
  claim every id in all {
    if @record_of(id) is some(file) and wanted.accepts(file) { files.any(entry => entry.id == id) }
  }

  records.ids_rise(@store)
}
