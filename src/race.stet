// A race as it's saved.

pub type Title = Text
  where not it.is_blank() and it.char_count() <= 40, "Name the race, in up to 40 characters."

pub data Race { title: Title, host_id: Text }
