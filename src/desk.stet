// What the newsdesk has said so far: which stories there are, and which of them are pinned,
// breaking or withdrawn.
import ./events { Event, Minute, Story, TimedEvent }
import ./layout { Slot, section_of }

pub const breaking_minutes = 60

pub type Desk {
  pub readonly stories: Map<Text, Story> = Map(),
  pub readonly published_at: Map<Text, Minute> = Map(),
  pub readonly broke_at: Map<Text, Minute> = Map(),
  pub readonly withdrawn: Set<Text> = Set(),
  pub readonly pins: Map<Slot, Text> = Map(),
  pub readonly heard: ProofOnly<List<TimedEvent>> = proof_only([]),
}
  // The stories that are withdrawn are just those whose withdrawal it has heard.
  claim every timed in @heard {
    if timed.event is :withdraw(story) { @withdrawn.has(story) }
  }
  claim every story in @withdrawn {
    any timed in @heard { timed.event == :withdraw(story) }
  }

  claim every story in @withdrawn { @stories.has(story) }
  claim every story, _ in @stories { @published_at.has(story) }
  claim every slot, story in @pins {
    not @withdrawn.has(story) and may_show(@stories, story, slot)
  }
  claim every a, first in @pins {
    every b, second in @pins { a == b or first != second }
  }

  // No pin or breaking news begins or ends unless it hears an event.
  claim every pub method {
    @heard != old @heard or (@pins == old @pins and @broke_at == old @broke_at)
  }

// An event that no newsdesk could have sent.
pub table Mistake | message: Str {
  name_taken      | "a story with that name has already been published"
  not_published   | "no story with that name has been published yet"
  wrong_nation    | "a nation's slots take only that nation's stories"
}

pub fn Desk.new() -> Desk { Desk {} }

pub fn Desk.story(self, name: Str) -> read Story {
  @stories.get(name) else panic("only published stories are scored or placed")
}

// The minutes since a story was published.
pub fn Desk.age(self, name: Str, now: Minute) -> Int {
  now - (@published_at.get(name) else panic("only published stories are scored or placed"))
}

pub fn Desk.is_live(self, name: Str) -> Bool { @stories.has(name) and not @withdrawn.has(name) }

// Any published story may be in a UK slot, but a nation's slots are only for that nation's.
pub spec fn may_show(stories: Map<Text, Story>, name: Str, slot: Slot) -> Bool {
  stories.get(name) is some(story)
    and (section_of(slot) == :uk or section_of(slot) == story.section)
}

pub fn Desk.is_pinned(self, name: Str) -> Bool {
  claim result == any slot: Slot { @pins.get(slot) == name }

  @pins.any((_, pinned) => pinned == name)
}

pub fn Desk.is_breaking(self, name: Str, now: Minute) -> Bool {
  // News is breaking for an hour.
  claim result == any story, start in @broke_at { story == name and now - start < 60 }

  @broke_at.get(name) is some(start) and now < start + breaking_minutes
}

pub fn Desk.mistake_in(self, event: Event) -> Mistake? {
  if event is :publish(story) {
    return if @stories.has(story.name) { :name_taken } else { none }
  }

  story = @stories.get(event.story_name()) else return :not_published
  if event is :pin(_, slot) and section_of(slot) != :uk and section_of(slot) != story.section {
    return :wrong_nation
  }

  none
}

// A withdrawal is final. An editor may act on a story without having heard of one, so that's not a
// mistake, but it has no effect.
pub fn Desk.ignores(self, event: Event) -> Bool { @withdrawn.has(event.story_name()) }

// Whether an event ends the pin that holds `story` in `slot`.
spec fn ends_pin(event: Event, story: Str, slot: Slot, withdrawn: Set<Text>) -> Bool {
  match event {
    :unpin(name) | :withdraw(name) => name == story
    :pin(name, to) => if name == story {
      to != slot
    } else {
      to == slot and not withdrawn.has(name)
    }
    :publish(_) | :readers(_, _) | :breaking(_) => false
  }
}

pub fn Desk.apply(edit self, now: Minute, event: Event) {
  require @mistake_in(event) is none
  claim @heard == old @heard + [TimedEvent { at: now, event }]

  // A story is withdrawn from the moment that it's asked for, and for good.
  claim every name: Text {
    @withdrawn.has(name) == ((old @withdrawn).has(name) or event == :withdraw(name))
  }

  // A pin takes effect unless its story is withdrawn, and nothing else makes one.
  claim if event is :pin(name, slot) and not @withdrawn.has(name) { @pins.get(slot) == name }
  claim every slot, name in @pins { (old @pins).get(slot) == name or event == :pin(name, slot) }

  // It lasts until an editor ends or replaces it, and no longer.
  claim every slot, name in old @pins {
    (@pins.get(slot) == name) == not ends_pin(event, name, slot, old @withdrawn)
  }

  // Breaking news is noted unless its story is withdrawn, and nothing else makes a story break.
  claim if event is :breaking(name) and not @withdrawn.has(name) { @broke_at.get(name) == now }
  claim every name, at in @broke_at {
    (old @broke_at).get(name) == at or (event == :breaking(name) and at == now)
  }

  // No other event cuts its hour short.
  claim every name, at in old @broke_at { @broke_at.get(name) == at or event == :breaking(name) }

  // A story is known from when it's published, and its details never change.
  claim if event is :publish(story) {
    @stories.get(story.name) == story and @published_at.get(story.name) == now
  }

  claim every name: Text {
    (event is :publish(story) and story.name == name)
      or (@stories.get(name) == (old @stories).get(name)
        and @published_at.get(name) == (old @published_at).get(name))
  }

  if not @ignores(event) {
    match event {
      :publish(story) => {
        @stories[story.name] = story
        @published_at[story.name] = now
      }
      :readers(_, _) => {}  // These only matter to the scores.
      :breaking(name) => @broke_at[name] = now
      :pin(name, slot) => {
        @unpin(name)
        @pins[slot] = name
      }
      :unpin(name) => @unpin(name)
      :withdraw(name) => {
        @unpin(name)
        _ = @withdrawn.add(name)
      }
    }
  }

  @heard = proof_only(@heard + [TimedEvent { at: now, event }])
}

fn Desk.unpin(edit self, name: Str) { @pins.retain((_, pinned) => pinned != name) }
