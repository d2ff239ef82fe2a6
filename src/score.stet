// The key and the time of each bar, which go by its number and are the same for every voice.
import ./key { Key, fifths_up }
import ./kinder { KeysUsed }
import ./refusal { Refusal }
import ./rhythm { Time, common_time }

const max_changes = 10_000

pub data Setting { key: Key, time: Time }

// A setting holds from its first bar until the next section.
data Section { first_bar: Int, setting: Setting }

// What the member has sent that no bar has taken yet.
pub data Given {
  key: Key? = none,
  time: Time? = none,
  opening_time: Time? = none,  // This came before a pickup, and waits for a bar 1.
}

pub type Score {
  opening: Setting,
  sections: List<Section> = [],
  pub readonly change_count: Size = 0,  // how many bars change the signature or the length
  pub readonly last_bar: Int = -1,      // Every bar up to this one has been sent, and is fixed.
}
  // A piece of any length takes little memory.
  claim @change_count <= max_changes and @sections.size <= @change_count + max_changes
  claim every section in @sections { section.first_bar <= @last_bar }
  claim every later in 0..@sections.size {
    every earlier in 0..later { @sections[earlier].first_bar < @sections[later].first_bar }
  }

  claim every method { @opening == old @opening }

  // A bar that's been sent keeps its key and its time, whatever is sent later.
  claim every method {
    @last_bar >= old @last_bar and every number: Int {
      if number <= old @last_bar { @setting_of(number) == (old self).setting_of(number) }
    }
  }

fn Given.time_for(self, number: Int) -> Time? {
  match number {
    0 => none
    1 => @time else @opening_time
    else => @time
  }
}

// Returns what's still waiting once a bar has been sent.
pub fn Given.after(self, number: Int) -> Given {
  claim result.key is none and result.time is none

  match number {
    0 => Given { opening_time: @time else @opening_time }
    1 => Given {}
    else => Given { opening_time: @opening_time }
  }
}

pub fn Score.new(key: Key) -> Score { Score { opening: Setting { key, time: common_time } } }

// The key in `transpose`, which a `key` before the first bar doesn't replace.
pub fn Score.written_key(self) -> Key { @opening.key }

// Returns the written key together with those of the bars.
pub fn Score.keys_used(self) -> KeysUsed {
  claim result.first == @written_key()
  claim every number: Int { result.includes(@setting_of(number).key) }

  var keys = KeysUsed(@opening.key), latest = @opening.key
  for at, section in @sections {
    invariant keys.includes(@opening.key) and keys.includes(latest)
    invariant every done in @sections[..at] { keys.includes(done.setting.key) }

    if section.setting.key == latest { continue }  // Only the time changes here.
    latest = section.setting.key
    keys.add(latest)
  }

  keys
}

pub spec fn Score.setting_of(self, number: Int) -> Setting {
  @sections.last_where(section => section.first_bar <= number)?.setting else @opening
}

pub spec fn Score.begins_in(self, key: Key) -> Bool {
  @last_bar < 0
    and @change_count == 0
    and every number: Int { @setting_of(number) == Setting { key, time: common_time } }
}

// Whether `setting` has the signature and the length that were given for the bar, or else those of
// `otherwise`. A pickup takes no time of its own.
spec fn is_as_given(setting: Setting, number: Int, given: Given, otherwise: Setting) -> Bool {
  unless_given = if number == 1 { given.opening_time else otherwise.time } else { otherwise.time }
  time = if number == 0 { otherwise.time } else { given.time else unless_given }
  fifths_up(setting.key) == fifths_up(given.key else otherwise.key)
    and setting.time.length() == time.length()
}

// Whether the bar was given another signature or length than it would otherwise have.
spec fn Score.differs(self, number: Int, given: Given) -> Bool {
  not is_as_given(@setting_of(number), number, given, @setting_of(number))
}

pub spec fn Score.accepts(self, number: Int, given: Given) -> Bool {
  not @differs(number, given) or (number > @last_bar and @change_count < 10_000)
}

// Whether this is what `before` becomes when a bar is sent.
pub spec fn Score.follows(self, before: Score, number: Int, given: Given) -> Bool {
  if number <= before.last_bar { return identical(self, before) }
  @last_bar == number
    and @change_count == before.change_count + (if before.differs(number, given) { 1 } else { 0 })
    and is_as_given(@setting_of(number), number, given, before.setting_of(before.last_bar))
    and every earlier: Int {
      if earlier < number { @setting_of(earlier) == before.setting_of(earlier) }
    }
}

// What's waiting for bar `number` of a rest, if `self` was given just before that began.
pub spec fn Given.within_rest(self, first_bar: Int, number: Int) -> Given {
  if number == first_bar { return self }
  if first_bar <= 1 < number { Given {} } else { @after(first_bar) }
}

// How many of the bars `first..end` of a rest were given something new. Apart from the first, only
// a bar 1 after the pickup can be.
spec fn Score.changes_in_rest(self, first: Int, end: Int, given: Given) -> Int {
  (if first < end and @differs(first, given) { 1 } else { 0 })
    + (if first == 0 and 1 < end and @differs(1, given.after(0)) { 1 } else { 0 })
}

pub spec fn Score.accepts_rest(self, first: Int, end: Int, given: Given) -> Bool {
  @changes_in_rest(first, min(end, @last_bar + 1), given) == 0
    and @change_count + @changes_in_rest(first, end, given) <= 10_000
}

// Whether this is what `before` becomes when a voice rests for the bars `first..end`.
pub spec fn Score.follows_rest(self, before: Score, first: Int, end: Int, given: Given) -> Bool {
  if end <= first or end <= before.last_bar + 1 { return identical(self, before) }
  @last_bar == end - 1
    and @change_count == before.change_count + before.changes_in_rest(first, end, given)
    and every number: Int {
      if number < first or number <= before.last_bar {
        @setting_of(number) == before.setting_of(number)
      } else if number < end {
        is_as_given(
          @setting_of(number),
          number,
          given.within_rest(first, number),
          @setting_of(number - 1),
        )
      }
    }
}

fn Score.look_up(self, number: Int) -> Setting {
  claim result == @setting_of(number)

  begun = @sections.partition_point(section => section.first_bar <= number)
  if begun == 0 { @opening } else { @sections[begun - 1].setting }
}

// Returns the setting of a bar that's being sent. The first voice to send it fixes that.
pub fn Score.fix(edit self, number: Int, given: Given) -> Setting {
  claim succeeds == (old self).accepts(number, given)
  claim if succeeds {
    @follows(old self, number, given) and result == @setting_of(number)
  }

  held = @look_up(number)
  wanted = Setting { key: given.key else held.key, time: given.time_for(number) else held.time }
  changes_key = not wanted.key.agrees_with(held.key)
  changes_time = wanted.time.length() != held.time.length()
  if number <= @last_bar {
    if changes_key { fail already_fixed("key", number, held.key.name()) }
    if changes_time { fail already_fixed("time", number, held.time.written()) }
    return held
  }

  if changes_key or changes_time {
    if @change_count >= max_changes {
      fail Refusal { reason: "a piece can change key or time at {max_changes} bars" }
    }

    @change_count += 1
  }

  // A new name, such as Em after G, isn't counted, so it's only kept while there's room.
  is_kept = wanted != held and @sections.size < @change_count + max_changes
  if is_kept {
    @sections.push(Section { first_bar: number, setting: wanted })
  }

  @last_bar = number
  if is_kept { wanted } else { held }
}

fn already_fixed(kind: Str, number: Int, name: Str) -> Refusal {
  Refusal { reason: "the {kind} of bar {number} is already fixed as {name}" }
}
