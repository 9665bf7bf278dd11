// Narrows the matches for a phrase to those that belong with the cursor's file.

part of vocabulary

// Whether the search finds that a phrase says all of some identifier's words.
internal spec fn Vocabulary.is_said_in_full(self, phrase: Str) -> Bool {
  opaque

  if @overlay is some(overlay) { return overlay.is_said_in_full(@index, phrase) }
  @index.search(phrase).is_said_in_full
}

// Whether two identifiers are in one group of sound-alikes.
internal spec fn Vocabulary.are_together(self, a: Id, b: Id) -> Bool {
  opaque

  if not (@project.has(a) and @project.has(b)) { return false }
  if @overlay is some(overlay) { return overlay.are_together(@index, a, b) }
  @index.groups.group_of(a) == @index.groups.group_of(b)
}

// Whether a phrase is said in full, or matches only one group.
internal spec fn Vocabulary.is_settled(self, phrase: Str) -> Bool {
  @is_said_in_full(phrase) or every a: Id, b: Id {
    if @is_match(phrase, a) and @is_match(phrase, b) { @are_together(a, b) }
  }
}

internal spec fn Vocabulary.is_in_file(self, id: Id, cursor: Cursor?) -> Bool {
  cursor is some(at) and @usage.finds_use(@project, id, at.file)
}

// Whether preferring the cursor's file keeps one of a phrase's matches.
internal spec fn Vocabulary.is_preferred(self, id: Id, phrase: Str, cursor: Cursor?) -> Bool {
  @is_said_in_full(phrase)
    or (every own: Id { not (@is_match(phrase, own) and @is_in_file(own, cursor)) })
    or any own: Id {
      @is_match(phrase, own) and @is_in_file(own, cursor) and @are_together(own, id)
    }
}

// Returns the matches that a file uses, and their sound-alikes, which are never offered apart. If
// they're settled, or it uses none, it returns them all.
fn Vocabulary.preferred_matches(self, phrase: Str, cursor: Cursor) -> List<Id> {
  claim result.all_distinct(id => id) and every id in result { @project.has(id) }
  claim every id: Id {
    result.has(id) == (@is_match(phrase, id) and @is_preferred(id, phrase, cursor))
  }

  claim every a in result, b: Id {
    if @sound_alike(a, b) { result.has(b) }
  }

  Matches { ids, is_settled } = @matches(phrase)
  if is_settled { return ids }

  used = @usage.used_in(@project, ids, cursor.file)
  prove every id: Id {
    used.has(id) == (@is_match(phrase, id) and @is_in_file(id, cursor))
  }

  if used.is_empty() { return ids }

  prove @is_match(phrase, used[0]) and @is_in_file(used[0], cursor)
  prove every id: Id {
    @is_preferred(id, phrase, cursor) == any own in used { @are_together(own, id) }
  }

  @with_sound_alikes(used)
}

fn Vocabulary.with_sound_alikes(self, ids: [Id]) -> List<Id> {
  proved require every id in ids { @project.has(id) }
  claim result.all_distinct(id => id) and every id in result { @project.has(id) }
  claim every id: Id {
    result.has(id) == any own in ids { @are_together(own, id) }
  }

  claim every a in result, b: Id {
    if @sound_alike(a, b) { result.has(b) }
  }

  if @overlay is some(overlay) { return overlay.with_sound_alikes(@index, ids) }
  @index.groups.members_of(@index.groups.groups_of(ids))
}
