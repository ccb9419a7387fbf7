import ./abandonments { abandonments_at }
import ./contemporaries { overlaps }
import ./empty_years { empty_under_all }
import ./samples { Comparison, Drawn, finds_of, whole }

test "finds that nobody dates are counted, and change no answer" (drawn: Drawn, plain_finds: u16) {
  plain = finds_of([(9, plain_finds)])
  for Comparison { compared, ours, theirs } in drawn.comparisons() {
    expect ignored_finds(compared, ours + plain) == ignored_finds(compared, ours) + plain_finds
    expect overlaps(compared, ours + plain, theirs + plain) == overlaps(compared, ours, theirs)
    expect abandonments_at(compared, whole(ours + plain)) == abandonments_at(compared, whole(ours))
    expect empty_under_all(compared, whole(ours + plain)) == empty_under_all(compared, whole(ours))
  }
}
