// Decides when a file has stopped growing.
import system { FileTime }

// What shows that a file has changed. The inode is left out, since some shares make theirs up.
pub data Version { size: Int, modified: FileTime }

pub fn Version.of(stat: system.Stat) -> Version {
  Version { size: stat.size, modified: stat.modified }
}

pub type Settling {
  pub readonly quiet_time: Duration,
  pub readonly latest: Map<Text, Version> = Map(),
  // When each file that awaits its check last changed. That's by our own steady clock, since the
  // clock that dates the files may be far off.
  pub readonly waiting: Map<Text, MonotonicTime> = Map(),
}
  claim every name, _ in @waiting { @latest.has(name) }
  claim every method { @quiet_time == old @quiet_time }

pub fn Settling.new(quiet_time: Duration) -> Settling {
  claim result.quiet_time == quiet_time

  Settling { quiet_time }
}

// Starts the file's quiet time again.
pub fn Settling.note_change(edit self, name: Str, version: Version, now: MonotonicTime) {
  claim @latest.get(name) == version and @waiting.get(name) == now
  claim every other: Text {
    other == name or @waiting.get(other) == (old @waiting).get(other)
  }

  @latest[name] = version
  @waiting[name] = now
}

// Takes note of a file that may or may not have changed.
pub fn Settling.observe(edit self, name: Str, version: Version, now: MonotonicTime) {
  claim @latest.get(name) == version
  claim if (old @latest).get(name) == version {
    identical(self, old self)
  } else {
    @waiting.get(name) == now
  }

  claim every other: Text {
    other == name or @waiting.get(other) == (old @waiting).get(other)
  }

  if @latest.get(name) != version { @note_change(name, version, now) }
}

// The file counts as new when it's next observed.
pub fn Settling.forget(edit self, name: Str) {
  claim not @latest.has(name)
  claim every other: Text {
    other == name or @waiting.get(other) == (old @waiting).get(other)
  }

  @waiting.swap_remove(name)
  @latest.swap_remove(name)
}

// Returns how long it is until the next file settles, or none if no file is waiting.
pub fn Settling.time_to_next(self, now: MonotonicTime) -> Duration? {
  // The watcher never sleeps past the moment when a file settles.
  claim every _, since in @waiting {
    result is some(time) and time <= max(@quiet_time - (now - since), 0s)
  }

  earliest = try @waiting.values().min()
  max(@quiet_time - (now - earliest), 0s)
}

// Hands over the files that have been quiet for long enough, each once until it changes again.
pub fn Settling.take_settled(edit self, now: MonotonicTime) -> Map<Text, Version> {
  claim every name, version in result { @latest.get(name) == version and (old @waiting).has(name) }
  claim every name, since in old @waiting {
    result.has(name) == (now - since >= @quiet_time) and @waiting.has(name) != result.has(name)
  }

  var settled = Map<Text, Version>()
  for name, since in @waiting {
    if now - since >= @quiet_time { settled[name] = @latest[name] }
  }

  @waiting.retain((name, _) => not settled.has(name))
  settled
}
