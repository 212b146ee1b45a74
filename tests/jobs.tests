// Several backup jobs take turns on one change, in any order, while its entries are written.

import ./numbers { Numbers, plain_map, value_as_key }

const size = 4

type Job = a | b | c
type Small = Int where 0 <= it < size
type Action = begin | page(Small) | stop | write(Small, u8)

// The entries as they were when a job began its latest walk, and those that it's been given since.
data Backup { expected: Map<Int, Int>, given: List<(Int, Int)> = [] }

type Site { map: Numbers, entries: Map<Int, Int>, backups: Map<Job, Backup> = Map() }

// A job isn't told when its walk is stopped, and may page or stop long after it has ended.
fn Site.take_turn(edit self, job: Job, action: Action) {
  match action {
    :begin => {
      @map.begin_walk() catch _ { return }
      @backups[job] = Backup { expected: @entries }
    }
    :page(limit) => {
      edit backup = @backups.get(job) else return
      page = @map.next_page(limit) catch _ { return }
      backup.given.extend(page.records.map(record => (record.old_key, record.value)))
      if page.is_over {
        expect backup.given.sorted() == backup.expected.map((key, value) => (key, value))
      }
    }
    :stop => @map.stop_walk()
    :write(key, value) => {
      @map.put(key, value)
      @entries[key] = value
    }
  }
}

test "a job that's told that its walk is over has every entry, whatever other jobs did" (
  turns: List<(Job, Action)>,
) {
  var site = Site { map: Numbers.new(plain_map(size), value_as_key), entries: plain_map(size) }
  for (job, action) in turns { site.take_turn(job, action) }
  for job in Job.all { site.take_turn(job, :page(size - 1)) }
}
