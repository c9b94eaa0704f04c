// What a column can hold.

pub type Kind = text | integer | number | boolean | date
