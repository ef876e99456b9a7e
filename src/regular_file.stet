// A text is a regular file. A link, a folder or a pipe in its place counts as no file at all.
import io

// Whether a file couldn't be opened because there's no regular file with its name.
pub fn is_absent(failure: io.Error) -> Bool {
  failure.reason is :missing | :link | :is_folder | :not_folder | :not_file
}
