// The decisions that are saved in the browser, which every tab shares, and the warning about any
// that can't be read.
part of this_tab

// Earlier releases saved here. It stands in until the first save, and is never written.
live earlier = storage.slot("decisions", Shelf(examples.apartments()), from_text: shelves.read)

// This is the one area that outlasts a browser's crash.
live shelf = storage.slot(
  "decisions",
  @earlier.value,
  from_text: shelves.read,
  area: :unsent,
  on.outside_change: hear_other_tab(),
)

// A save sets the unreadable text aside, and opening a link saves before anyone can read a warning.
var was_unreadable = @shelf.is_unreadable or (@shelf.found is none and @earlier.is_unreadable)
var refused_count = @shelf.value.just_refused

pub live saved = @shelf.value.saved
pub live warning = warning_for(@was_unreadable or @shelf.is_unreadable, @refused_count)

fn hear_other_tab() {
  follow_other_tab()
  if @shelf.value.just_refused > 0 { @refused_count = @shelf.value.just_refused }
}

fn warning_for(is_unreadable: Bool, refused_count: Size) -> Text? {
  if is_unreadable {
    return "Your saved decisions couldn't be read, so they aren't listed."
  }

  match refused_count {
    0 => none
    1 => "1 saved decision couldn't be read, so it isn't listed."
    count => "{count} saved decisions couldn't be read, so they aren't listed."
  }
}
