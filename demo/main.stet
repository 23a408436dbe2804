// A few days of an intranet's news page, as two of its readers see it.

import tinysets { ReadMarks, Reader, Story }

// The package only knows stories by number. The site keeps the rest, and which are on its page.
type Site { marks: ReadMarks = ReadMarks.new(), headlines: Map<Story, Text> = Map() }

fn Site.publish(edit self, headline: Str) -> Story {
  story = @marks.publish()
  @headlines[story] = headline
  story
}

fn Site.retire(edit self, story: Story) {
  @marks.retire(story)
  @headlines.retain((other, _) => other != story)
}

fn Site.show(edit self, name: Str, reader: Reader) {
  page = @headlines.keys().reversed()
  unread = @marks.filter_unread(reader, page)
  Console.print("  {name} has {@marks.unread_count(reader)} unread")
  for story in page {
    Console.print("    {if unread.has(story) { "*" } else { " " }} {@headlines[story]}")
  }
}

fn main() {
  var site = Site {}
  ann = site.marks.add_reader()
  bo = site.marks.add_reader()

  Console.print("Monday: Ann opens one story.")
  parking = site.publish("The car park is closed today")
  pensions = site.publish("Changes to the pension plan")
  canteen = site.publish("A new menu in the canteen")
  site.marks.mark_read(ann, canteen)
  site.show("Ann", ann)
  site.show("Bo", bo)

  Console.print("Tuesday: Bo marks everything as read, but keeps one for later.")
  site.marks.mark_all_read(bo)
  site.marks.mark_unread(bo, pensions)
  site.show("Bo", bo)

  Console.print("Wednesday: one story is retired, and another is published.")
  site.retire(parking)
  _ = site.publish("Quiz night is back")
  site.show("Ann", ann)
  site.show("Bo", bo)
}
