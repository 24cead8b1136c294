// How an item is put into words, on the page, in refusals and in mail. A bone's name is typed text,
// which these isolate.
import ./bone { Quality }
import ./text_direction { isolate }

// Such as "Jaw, display".
pub fn name(bone: Str, quality: Quality) -> Text { "{isolate(bone)}, {quality.name}" }

// Such as "2 × Jaw, display".
pub fn counted(count: Int, bone: Str, quality: Quality) -> Text {
  "{count} × {name(bone, quality)}"
}

// Such as "Jaw (display)", since a comma would be confusing there.
pub fn in_sentence(bone: Str, quality: Quality) -> Text { "{isolate(bone)} ({quality.name})" }

pub fn casts(count: Int) -> Text { count.with_noun("cast", "casts") }
