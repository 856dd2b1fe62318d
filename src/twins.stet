// Which surveys are of the same train, whatever has become of its line.
part of state

// A line gets a new id each time that it's listed, and its surveys keep the one that they began
// with. This leads from an old id to the next.
pub data DeletedLine { last_name: LineName, listed_again_as: Text? = none }

pub fn State.add_line(edit self, id: Str, line: Line) {
  claim @differs_only_in_lines(old self)

  @lines.insert(id, line)
  for (old_id, deleted) in @deleted_lines.all().to_list() {
    if deleted.listed_again_as is none and is_same_as_read(deleted.last_name, line.name) {
      @deleted_lines.put(old_id, DeletedLine { ..deleted, listed_again_as: id })
    }
  }
}

pub fn State.delete_line(edit self, id: Str, last_name: LineName) {
  @lines.remove(id)
  @deleted_lines.put(id, DeletedLine { last_name })
}

// Whether its train has another survey, which would split the riders' replies between them.
pub fn State.has_twin(self, id: Int, survey: Survey) -> Bool {
  @surveys.all_with_key(it => it.date, survey.train.date).to_list().any(((other_id, other)) => {
    other_id != id
      and is_same_minute(survey.train.departs, other.train.departs)
      and is_same_as_read(survey.stops[0], other.stops[0])
      and @is_same_line(survey, other)
  })
}

// That's all that `has_twin` goes by, apart from its stops, which can't have changed.
fn Survey.has_same_line_and_departure(self, earlier: Survey) -> Bool {
  @line_id == earlier.line_id
    and @line_name == earlier.line_name
    and @train.is_same_departure(earlier.train)
}

fn State.is_same_line(self, a: Survey, b: Survey) -> Bool {
  is_same_as_read(a.line_name, b.line_name)
    or @leads_to(a.line_id, b.line_id)
    or @leads_to(b.line_id, a.line_id)
}

// This ends, since each step is to a line that was added later.
fn State.leads_to(self, line_id: Str, later_id: Str) -> Bool {
  var id = Text(line_id)
  while id != later_id {
    id = @deleted_lines.get(id)?.listed_again_as else return false
  }

  true
}

// Earlier releases forgot a deleted line, so all that's known of one is in its surveys. It's taken
// to have had its latest survey's name, and to have been listed again as the next line to use that.
pub fn State.recall_deleted_lines(edit self) {
  var forgotten = Map<Text, LineName>()
  var names_used = @lines.all().to_list().map(((id, line)) => (copy id, Text(line.name)))
  for survey in @surveys.all().values() {
    names_used.push((survey.line_id, survey.line_name))
    if not @lines.has(survey.line_id) and not @deleted_lines.has(survey.line_id) {
      forgotten[survey.line_id] = survey.line_name
    }
  }

  for id, last_name in forgotten {
    // Ids sort in the order that they were made.
    later =
      names_used.filter(((other_id, name)) => other_id > id and is_same_as_read(name, last_name))
    @deleted_lines.put(id, DeletedLine { last_name, listed_again_as: later.min()?.0 })
  }
}

// Whether every survey, count, reply and study is as it was in `before`.
pub spec fn State.differs_only_in_lines(self, before: State) -> Bool {
  identical(self, State { ..before, lines: @lines, deleted_lines: @deleted_lines })
}
