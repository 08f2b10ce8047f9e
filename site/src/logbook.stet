// What's kept in the browser: a walk for each story that has been begun.
import json { Json }
import ./stories { Story }
import ./walk { Walk }

pub data Logbook { walks: List<Walk> = [] }
pub Logbook is Json

pub fn Logbook.walk(self, story: Story) -> Walk {
  claim result.story == story

  @walks.first_where(walk => walk.story == story) else Walk(story)
}

// Replaces the walk for this one's story.
pub fn Logbook.record(edit self, walk: Walk) {
  @walks.retain(other => other.story != walk.story)
  @walks.push(walk)
}
