// Narrows the matches for a phrase to those that belong with the cursor's file.

part of vocabulary

// Returns those of `ids` that a file uses, and their sound-alikes, which are never offered apart.
// If it uses none, it returns them all.
fn Vocabulary.narrowed(self, take ids: List<Id>, file: Size) -> List<Id> {
  used = @usage.used_in(@project, ids, file)
  if used.is_empty() { return ids }
  if @overlay is some(overlay) { return overlay.with_sound_alikes(@index, used) }
  @index.groups.members_of(@index.groups.groups_of(used))
}
