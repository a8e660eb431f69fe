// All that the owner is told in passing: its words, when it's on the status line, and for how long.

// Each message stays until it has been first on the status line for this long at a stretch.
pub const time_to_read = 5s

pub type Message =
  // A notice says what has just happened. It replaces the one before, and a key can clear it.
  | spare_used
  | no_tip
  | tip_stopped
  | pinched
  | bud_rubbed_out
  | no_stakes
  | stake_placed
  | stake_blocked
  | stem_died_back
  | fell(counts: Text)
  | came_back(counts: Text)
  | branch_blocked
  | too_late
  | no_cut
  | replay_over
  // News names a file that a save has kept. It waits its turn, and only time removes it.
  | other_save_kept(file: Text)
  | saved_aside(file: Text)

fn Message.is_news(self) -> Bool { self is :other_save_kept(_) | :saved_aside(_) }

pub fn Message.words(self) -> Text {
  match self {
    :spare_used => "The vine's file was damaged, so its spare was used."
    :no_tip => "There's no tip to pinch just now."
    :tip_stopped => "That tip has stopped growing."
    :pinched => "Pinched. The buds behind it are waking."
    :bud_rubbed_out => "The bud is rubbed out."
    :no_stakes => "This room has no stakes."
    :stake_placed => "The stake is in place."
    :stake_blocked => "The stake doesn't fit there."
    :stem_died_back => "That stem has died back."
    :fell(counts) => "{counts} fell. Press u to take that back."
    :came_back(counts) => "{counts} came back."
    :branch_blocked =>
      "The branch can't go back: the stump has sagged, and something is in the way."
    :too_late => "It's too late to take the last cut back."
    :no_cut => "There's no cut to take back."
    :replay_over => "And that's today."
    :other_save_kept(file) => "Another save was kept as {file}."
    :saved_aside(file) => "Another terminal has the folder, so this vine was kept as {file}."
  }
}

// The number tells a message from an earlier one with the same words, so that each has its own
// time.
pub data Entry { message: Message, number: Int }

// The messages that haven't had their time yet.
pub type Messages {
  pub readonly notice: Entry? = none,
  // What's left here when the program ends is printed on the terminal.
  pub readonly news: List<Entry> = [],
  added: Int = 0,
}

pub fn Messages.new() -> Messages { Messages {} }

pub fn Messages.add(edit self, take message: Message) {
  @added += 1
  if not message.is_news() {
    @notice = Entry { message, number: @added }
  } else if not @news.any(entry => entry.message == message) {
    // A save that's tried again may keep the same file again.
    @news.push(Entry { message, number: @added })
  }
}

pub fn Messages.clear_notice(edit self) { @notice = none }

pub fn Messages.remove(edit self, number: Int) {
  if @notice?.number == number { @clear_notice() }
  @news.retain(entry => entry.number != number)
}

// What else the status line is needed for.
pub type Occasion =
  // The program is catching up, or can't save.
  | trouble
  // A replay is on, or a tip, a stake or a piece is chosen.
  | busy
  | idle

// What's on the status line, from left to right. News comes unasked, so it waits while the owner is
// busy. It may not fit after a notice, which is why only the first message's time runs.
pub fn Messages.shown(self, occasion: Occasion) -> List<Entry> {
  var entries = List<Entry>()
  if occasion is not :trouble and @notice is some(notice) { entries.push(notice) }
  if occasion is :idle and @news.first() is some(oldest) { entries.push(oldest) }
  entries
}
