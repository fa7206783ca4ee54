// What a volume's matches are, and why any search that finds the first of them finds the same ones.
part of livefolders

proof fn Volume.matches_are_stored(self, wanted: Filter) {
  spec all = @matches_of(wanted)

  require records.is_sound(@store)

  claim ranking.are_in_order(all, []) and ranking.have_own_ids(all)
  claim every file in all {
    Size.of(file.id) is not none
      and records.ids(@store).has(file.id)
      and @record_of(file.id) == file.record()
      and wanted.accepts(file.record())
  }

  claim every file: Stored {
    if records.ids(@store).has(file.id)
        and @record_of(file.id) == file.record()
        and wanted.accepts(file.record()) {
      all.has(file)
    }
  }

  records.ids_rise(@store)
  prove gather.are_rising(
    records.ids(@store).filter(id => @record_of(id) is some(file) and wanted.accepts(file))
  )
}

// Whether they're just those of all the files whose ids are below `end`, oldest first.
spec fn are_those_below(files: [Stored], all: [Stored], end: Int) -> Bool {
  ranking.are_in_order(files, [])
    and (every file in files { file.id < end and all.has(file) })
    and every file in all { file.id >= end or files.has(file) }
}

proof fn Volume.selected_are_stored(self, selection: Selection) {
  spec (files, all) = (@selected(selection), @matches_of(selection.wanted))

  require records.is_sound(@store)

  claim ranking.is_top(files, all, selection.order, selection.limit) and ranking.have_own_ids(files)
  claim every file in files {
    records.ids(@store).has(file.id)
      and @record_of(file.id) == file.record()
      and selection.wanted.accepts(file.record())
  }

  claim if selection.limit is none {
    every id in records.ids(@store) {
      if @record_of(id) is some(file) and selection.wanted.accepts(file) {
        files.any(listed => listed.id == id)
      }
    }
  }

  @matches_are_stored(selection.wanted)
  ranking.top_is_top(all, selection.order, selection.limit)
  ranking.is_total_order(selection.order)
}

proof fn Volume.only_top_is_selected(self, selection: Selection) {
  spec all = @matches_of(selection.wanted)

  require records.is_sound(@store)

  claim every files: [Stored] {
    if ranking.is_top(files, all, selection.order, selection.limit) {
      files == @selected(selection)
    }
  } by {
    @matches_are_stored(selection.wanted)
    ranking.only_top(files, all, selection.order, selection.limit)
  }
}

proof fn Volume.plain_selection_is_answer(
  self,
  entries: [Entry],
  selection: Selection,
  question: Query,
) {
  require records.is_sound(@store), selection.means(question, @schema)
  require @is_selection(entries, selection)

  claim if selection.is_plain() { @is_answer(entries, question) }

  @selected_are_stored(selection)
  prove every file in @selected(selection) { entries.any(entry => entry.id == file.id) }
}
