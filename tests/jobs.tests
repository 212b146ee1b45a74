// Several backup jobs take turns on one change, in any order, while its entries are written.

import rekey { WalkId }
import ./number_helpers { Numbers, plain_map, value_as_key }

const size = 4

type Job = a | b | c
type Small = Int where 0 <= it < size
type Action = begin | page(Small) | stop | stop_any | write(Small, u8)

// A job's latest walk, the entries as they were when it began, and those that it has given.
data Backup { walk: WalkId, expected: Map<Int, Int>, given: List<(Int, Int)> = [] }

type Site { map: Numbers, entries: Map<Int, Int>, backups: Map<Job, Backup> = Map() }

// A job isn't told when its walk is stopped, and may page or stop long after it has ended.
fn Site.take_turn(edit self, job: Job, action: Action) {
  match action {
    :begin => {
      walk = @map.begin_walk() catch _ { return }
      @backups[job] = Backup { walk, expected: @entries }
    }
    :page(limit) => {
      edit backup = @backups.get(job) else return
      page = @map.next_page(backup.walk, limit) catch _ { return }
      backup.given.extend(page.records.map(record => (record.old_key, record.value)))
      if page.is_over {
        expect backup.given.sorted() == backup.expected.map((key, value) => (key, value))
      }
    }
    :stop => if @backups.get(job) is some(backup) { @map.stop_walk(backup.walk) }
    :stop_any => @map.stop_any_walk()
    :write(key, value) => {
      @map.put(key, value)
      @entries[key] = value
    }
  }
}

test "a job that's told that its walk is over has every entry, whatever other jobs did" (
  turns: List<(Job, Action)>,
) {
  var site = Site { map: Numbers.new(plain_map(size), value_as_key), entries: plain_map(size) }
  for (job, action) in turns { site.take_turn(job, action) }
  for job in Job.all { site.take_turn(job, :page(size - 1)) }
}
