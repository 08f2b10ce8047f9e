// What's kept in the browser: a walk for each story that has been begun.
import json { Json }
import ./stories { Story }
import ./walk { Walk }

pub data Logbook { walks: List<Walk> = [] }
pub Logbook is Json

pub fn Logbook.walk(self, story: Story) -> Walk {
  claim result.story == story

  @walks.first_where(walk => walk.story == story) else Walk(story)
}

// Replaces the walk for this one's story.
pub fn Logbook.record(edit self, walk: Walk) {
  claim @walk(walk.story) == walk
  claim every story: Story {
    story == walk.story or @walk(story) == (old self).walk(story)
  }

  if @walks.find_where(other => other.story == walk.story) is some(at) {
    @walks[at] = walk
  } else {
    @walks.push(walk)
  }
}
