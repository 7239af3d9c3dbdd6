// What a search returns.
import ./layout { TypeSize }

// The words of a line have one space between them, and none at either end. If a line `carries_on`,
// its last word was broken after a hyphen, and the next line follows it with no space.
pub data Line { text: Text, size: TypeSize, carries_on: Bool = false }

pub data Version { penalty: Int, lines: List<Line> }

pub type Outcome =
  // The best versions, best first. There's at least one, and if there are fewer than were asked
  // for, no others fit.
  | found(List<Version>)
  | nothing_fits
  // The search wasn't finished. Any versions that it had found are still the best, best first.
  | out_of_budget(List<Version>)

// Returns the versions that were found, whether or not the search was finished.
pub fn Outcome.versions(self) -> [Version] {
  match self {
    :found(versions) | :out_of_budget(versions) => versions
    :nothing_fits => []
  }
}

// Whether so many steps are enough to hold the versions, and to read each of them once for each
// required wording. A step is worth a line, 64 bytes that are held or 1,024 that are read.
pub spec fn are_paid_for(versions: [Version], required_count: Int, steps: Int) -> Bool {
  bytes = versions.sum(version => version.lines.sum(line => line.text.size))
  versions.sum(version => version.lines.size) <= steps
    and bytes <= 64 * steps
    and bytes * required_count <= 1024 * steps
}

pub spec fn all_but_last(versions: [Version]) -> [Version] { versions[..max(versions.size - 1, 0)] }
