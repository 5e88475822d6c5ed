// Plays random writes, rotations and kills, and checks the archive against what was written.
import file_details
import gzip
import io
import sim
import system { FakeDisk, FakeLog }
import tasks
import ./archive { Archive }
import ./controller {
  BadDisk, Births, append, copy_time, delete, link, path, rename, summarize, symlink, truncate,
}
import ./matching { Tuning }
import ./records { Gap }
import ./removals { Report }
import ./turbine { Progress, Turbine }

with Fs, Disk, FileInfo, FileControl = FakeDisk.new(), Log = FakeLog.new()

type Style = rename | copy_and_truncate | delete

type Step =
  | write
  | rotate
  | compress
  | compress_and_keep
  | expire
  | change_style
  | finish_job
  | start
  | look
  | linger
  | commit
  | kill

// One system call of a rotation or a compression.
type Operation =
  | move(Text, Text)
  | copy_log
  | begin_log
  | add(Text, List<u8>)
  | copy_time(Text, Text)
  | remove(Text)

data Habits {
  // Whether a job takes a step for each of its operations, so that anything can come between them.
  is_slow: Bool = false,
  // Whether a compressed file gets the time of its plain one, as it does from gzip.
  keeps_times: Bool = false,
}

// What has happened to a log that could justify a gap. Something is early if it came before the
// archive had a line of a later log, which shows that the follower is done with this one.
data Fate {
  first_line: Int,
  is_copied: Bool = false,
  is_renamed_early: Bool = false,
  is_gzipped_early: Bool = false,
  is_deleted_early: Bool = false,
  // Whether it has, or had, a .gz that no look has seen whole. For all one can tell, that was
  // another log.
  has_unseen_file: Bool = false,
  // Whether it was copied or gzipped while the archive had no more than its banner.
  is_replaced_unread: Bool = false,
  // Whether a copy that gzip's name and time don't vouch for sat beside it for the linger.
  is_backed_up: Bool = false,
}

// `log` counts from 0.
data Rotated { log: Size, suffixes: List<Text> = [""] }

// Each log is the banner, B, and then lines that count up through all of the logs.
type Controller {
  style: Style,
  habits: Habits = Habits {},
  live: Text = "wt.log",
  // Whether a .gz takes several steps to write, even if other jobs take one.
  compresses_slowly: Bool = false,
  // If not, a file is removed by moving it to a hidden name.
  frees_inodes: Bool = true,
  // Whether a log can be found with nothing but its banner.
  has_bare_banners: Bool,
  lines: Int = 0,
  banners: Int = 0,
  fates: List<Fate> = [],
  // The last line in the archive.
  landed: Int = 0,
  // Whether a job has stood still for the linger.
  has_stalled: Bool = false,
  // Newest first.
  rotated: List<Rotated> = [],
  // What's left of the job in hand.
  job: List<Operation> = [],
  is_about_to_truncate: Bool = false,
  // What the kernel has yet to report.
  reports: List<Report> = [],
}

fn Controller.name(self, at: Int, suffix: Str) -> Text { "{@live}.{at + 1}{suffix}" }

fn Controller.write(edit self) {
  @lines += 1
  append(@live, "{@lines}\n")
}

fn Controller.add(edit self, name: Str, contents: [u8]) {
  if not io.exists(path(name)) { @reports.push(:created(name)) }
  append(name, contents)
}

fn Controller.remove(edit self, name: Str) {
  if @frees_inodes { delete(name) } else { rename(name, ".{io.open(path(name)).stat().inode}") }
  @reports.push(:removed(name))
}

fn Controller.begin_log(edit self) {
  @add(@live, "B\n")
  @banners += 1
  @fates.push(Fate { first_line: @lines + 1 })
  if not @has_bare_banners { @write() }
}

fn Controller.is_early(self, log: Size) -> Bool {
  not (@fates.get(log + 1) is some(next) and @landed >= next.first_line)
}

fn Controller.note_replacement(edit self, log: Size) {
  if @landed < @fates[log].first_line { @fates[log].is_replaced_unread = true }
}

fn Controller.note_look(edit self) {
  if not @job.is_empty() { return }
  for rotated in @rotated { @fates[rotated.log].has_unseen_file = false }
}

// A .gz that's kept beside its plain file isn't in the saved place until it has been quiet.
fn Controller.note_kill(edit self) {
  for rotated in @rotated {
    if rotated.suffixes.size > 1 { @fates[rotated.log].has_unseen_file = true }
  }
}

fn Controller.note_linger(edit self) {
  if not @job.is_empty() { @has_stalled = true }
  if @is_about_to_truncate { @fates[@banners - 1].is_backed_up = true }
  for rotated in @rotated {
    is_vouched_for = rotated.suffixes.size == 1 or @habits.keeps_times
    if not (is_vouched_for and @job.is_empty()) { @fates[rotated.log].is_backed_up = true }
  }
}

// A copy and its truncation are two steps, so that anything can come between them.
fn Controller.rotate(edit self) {
  if replace(edit @is_about_to_truncate, false) {
    truncate(@live)
    return @begin_log()
  }

  log = @banners - 1
  if @style is :delete {
    @fates[log].is_deleted_early = true
    @job = [:remove(@live), :begin_log]
    return
  }

  for at, rotated in reverse @rotated {
    // For a moment, a .gz that was kept won't have its plain file's name.
    if rotated.suffixes.size > 1 and @habits.is_slow { @fates[rotated.log].is_backed_up = true }
    for suffix in rotated.suffixes { @job.push(:move(@name(at, suffix), @name(at + 1, suffix))) }
  }

  @rotated.insert(0, Rotated { log })
  @is_about_to_truncate = @style is :copy_and_truncate
  if @is_about_to_truncate {
    @fates[log].is_copied = true
    @note_replacement(log)
    return @job.push(:copy_log)
  }

  @fates[log].is_renamed_early = true
  @job.extend([Operation.move(@live, @name(0, "")), :begin_log])
}

fn Controller.compress(edit self, keeps_plain: Bool) {
  at = @rotated.find_last_where(rotated => not rotated.suffixes.has(".gz")) else return
  (plain, packed) = (@name(at, ""), @name(at, ".gz"))
  bytes = gzip.compress(io.read(path(plain)))
  @job = [:add(packed, []), :add(packed, bytes[..12]), :add(packed, bytes[12..])]
  if @habits.keeps_times { @job.push(:copy_time(plain, packed)) }
  if not keeps_plain { @job.push(:remove(plain)) }
  @rotated[at].suffixes = if keeps_plain { ["", ".gz"] } else { [".gz"] }
  log = @rotated[at].log
  @fates[log].is_gzipped_early = @is_early(log) and not keeps_plain
  @fates[log].has_unseen_file = true
  @note_replacement(log)
}

fn Controller.expire(edit self) {
  oldest = @rotated.pop() else return
  for suffix in oldest.suffixes { @remove(@name(@rotated.size, suffix)) }
  @fates[oldest.log].is_deleted_early = @is_early(oldest.log)
}

fn Controller.proceed(edit self) {
  match @job.remove(0) {
    :move(from, to) => {
      rename(from, to)
      @reports.extend([Report.moved_away(from), :moved_here(to)])
    }
    :copy_log => @add(@name(0, ""), io.read(path(@live)))
    :begin_log => @begin_log()
    :add(name, bytes) => @add(name, bytes)
    :copy_time(from, to) => copy_time(from, to)
    :remove(name) => @remove(name)
  }
}

fn Controller.take_step(edit self, step: Step) {
  is_idle = not @is_about_to_truncate
  match step {
    :write if io.exists(path(@live)) => return @write()
    :finish_job => {}
    _ if not @job.is_empty() => {}
    :rotate => @rotate()
    :compress | :compress_and_keep if is_idle => @compress(step is :compress_and_keep)
    :expire if is_idle => @expire()
    :change_style => @style = Style.all[(Int(@style) + 1) % Style.all.size]
    else => {}
  }

  while not @job.is_empty() {
    @proceed()
    is_slow = @habits.is_slow or (@compresses_slowly and @job.first() is some(:add(_, _)))
    if is_slow and step is not :finish_job { return }
  }
}

fn Controller.surviving_lines(self) -> List<Int> {
  var contents = io.read(path(@live))
  for at, rotated in @rotated {
    stored = io.read(path(@name(at, rotated.suffixes[0])))
    contents.extend(if rotated.suffixes[0] == "" { stored } else { gzip.decompress(stored) })
  }

  contents.words().filter_map(word => word.to_int())
}

// A rename and then a deletion, both unseen, leave just what a rename alone does. No follower could
// admit that gap, so this one gets a look before each change of style.
fn script(steps: [Step]) -> List<Step> {
  var all: List<Step> = [:look, :commit]
  for step in steps {
    if step is :change_style { all.extend([Step.look, :commit]) }
    all.push(step)
  }

  all + last_steps
}

const last_steps: List<Step> = [:finish_job, :look, :linger, :look, :linger, :look, :look, :commit]

// `log` is the archive's number for it.
data Record { log: Int, line: Int?, gap: Gap? }

fn read_records() -> List<Record> {
  io.read_text("out/archive.tsv").lines().map(record => {
    [_, origin, kind, text] = record.split('\t').list() else panic("malformed: {record}")
    Record {
      log: origin.cut(':').0.to_int() else panic("malformed: {record}"),
      line: if kind == "line" { text.to_int() } else { none },
      gap: if kind == "gap" { Gap.from_name(text.cut(':').0) } else { none },
    }
  })
}

type ReadCount = Int where 0 <= it <= 12

// What keeps the follower from a file: its mode, or a disk that fails after some reads in each
// look.
type Hindrance = forbidden | bad_disk(ReadCount)

// Picks some of a controller's files: the live one, the newest rotation and the older ones.
data Trouble { hindrance: Hindrance, hits: [Bool; 3] }

fn Trouble.victims(self, live: Str) -> List<io.Entry> {
  io.list("farm/T1").filter(entry => {
    suffix = entry.name.strip_prefix(live) else return false
    @hits[if suffix == "" { 0 } else if suffix == ".1" or suffix == ".1.gz" { 1 } else { 2 }]
  })
}

// Returns none if the whole turbine fails. The controller's own calls aren't hindered.
fn Trouble.advance(self, live: Str, edit turbine: Turbine, archive: Archive) -> Progress? {
  victims = @victims(live)
  var disk = BadDisk { reads_left: Map() }
  for victim in victims {
    match @hindrance {
      :forbidden => file_details.chmod(path(victim.name), 0)
      :bad_disk(reads) => disk.reads_left[victim.stat.inode] = reads
    }
  }

  progress: Progress? = with Disk = edit disk {
    turbine.advance(archive) catch _ { none }
  }

  for victim in victims { file_details.chmod(path(victim.name), 0o644) }
  progress
}

type Follower {
  tuning: Tuning,
  // The live name of a controller, and what's wrong with its files.
  trouble: (Text, Trouble)? = none,
  // Whether each look comes just before the reports of what it sees, as it may on a busy farm.
  are_reports_late: Bool = false,
  was_killed: Bool = false,
  // These are none after a kill.
  archive: Archive? = none,
  turbine: Turbine? = none,
  inbox: List<Report> = [],
  // The latest name of each log, by its number.
  log_names: Map<Int, Text> = Map(),
}

fn Follower.new(is_banner_known: Bool) -> Follower {
  Follower { tuning: Tuning { linger: 5s, banner_size: if is_banner_known { 2 } else { 1000 } } }
}

// The watch begins here, which may be well before the first look.
fn Follower.start(edit self) {
  if @turbine is none { @turbine = Turbine.new("T1", "farm/T1", @tuning) }
}

fn Follower.look(edit self) {
  @start()
  if not @are_reports_late { @take_reports() }
  edit archive = @archive else panic("it's opened before each step")
  edit turbine = @turbine else panic("it was just started")
  progress = match @trouble {
    some((live, trouble)) => trouble.advance(live, edit turbine, archive) else return
    none => turbine.advance(archive)
  }

  for log in progress.history.logs { @log_names[log.number] = log.name }
  archive.add("T1", progress.batch, progress.history)
  @take_reports()
}

fn Follower.take_reports(edit self) {
  edit turbine = @turbine else return
  for report in replace(edit @inbox, []) { turbine.folder.removals.report(report) }
}

fn Follower.take_step(edit self, edit writer: Controller, step: Step) {
  if @archive is none { @archive = Archive.open("out") }
  match step {
    :start => @start()
    :look => {
      // During a head start, late reports can't show that a new file was seen before it went.
      if not (@are_reports_late and @was_killed) { writer.note_look() }
      @look()
    }
    :linger => {
      writer.note_linger()
      _ = tasks.sleep(5s)
    }
    :commit => {
      if edit @archive is some(archive) { archive.commit() }
      writer.landed = read_records().filter_map(record => record.line).max() else 0
    }
    :kill => {
      writer.note_kill()
      @was_killed = true
      (@archive, @turbine, @inbox) = (none, none, [])
    }
    else => writer.take_step(step)
  }

  @collect_reports(edit writer)
}

fn Follower.collect_reports(edit self, edit writer: Controller) {
  reports = replace(edit writer.reports, [])
  if @turbine is not none { @inbox.extend(reports) }
}

fn Follower.play(edit self, edit writer: Controller, steps: [Step]) -> Text {
  writer.begin_log()
  for step in script(steps) { @take_step(edit writer, step) }
  summarize(io.read("out/archive.tsv"))
}

// Returns a summary of the archive.
fn play(edit writer: Controller, is_banner_known: Bool, steps: [Step]) -> Text {
  var follower = Follower.new(is_banner_known)
  follower.play(edit writer, steps)
}

fn expect_once_in_order(writer: Controller, summary: Str) {
  landed = summary.words().filter_map(word => word.to_int())
  expect landed.is_sorted() and Set.of(landed).size == landed.size
  expect writer.surviving_lines().all(number => landed.has(number))
  expect summary.count("B") <= writer.banners
}

fn expect_gaps_in_place(writer: Controller, summary: Str) {
  var last = 0, is_after_gap = false
  for word in summary.words() {
    if word.starts_with("<") { is_after_gap = true }
    number = word.to_int() else continue
    expect number == last + 1 or is_after_gap
    (last, is_after_gap) = (number, false)
  }

  expect last == writer.lines or is_after_gap
}

fn expect_no_silent_loss(writer: Controller, summary: Str) {
  expect summary.contains("<") or summary.words().count() == writer.lines + writer.banners
}

// Whether the controller did anything to this log that could justify this gap.
fn Controller.justifies(self, gap: Gap, log: Size, has_births: Bool) -> Bool {
  fate = @fates[log]
  match gap {
    :lost => fate.is_deleted_early or (fate.is_copied and fate.is_backed_up)
    :copied => fate.is_copied or fate.is_gzipped_early or (fate.is_renamed_early and not has_births)
    :missed => @has_stalled
      or @fates.first_items(log + 2).any(near => near.is_deleted_early or near.has_unseen_file)
    :lookalike => fate.is_replaced_unread or fate.is_backed_up or not has_births
    :unreadable => false
  }
}

// This needs each log to have a line of its own.
fn expect_no_false_alarm(writer: Controller, has_births: Bool) {
  records = read_records()
  landed = records.filter_map(record => record.line)
  for record in records {
    gap = record.gap else continue
    if gap is :unreadable and writer.has_stalled { continue }
    of_log = records.filter(other => other.log == record.log)
    if gap is :copied { expect of_log.count(other => other.gap == gap) == 1 }
    if of_log.filter_map(other => other.line).first() is some(line) {
      log = writer.fates.find_last_where(fate => fate.first_line <= line) else panic("no such line")

      // Once a whole log has gone unread, the doubt is real, whichever reason is given.
      meets_loss = writer.fates.first_items(log + 2).any(fate => not landed.has(fate.first_line))
      expect meets_loss or writer.justifies(gap, log, has_births)
    } else {
      expect writer.fates.any(fate => fate.is_deleted_early)
    }
  }
}

test "every line lands once and in order, or is gone and has a gap in its place" (
  style: Style,
  habits: Habits,
  steps: List<Step>,
  is_banner_known: Bool,
  has_births: Bool,
) {
  var writer = Controller { style, habits, has_bare_banners: false }
  summary = with FileInfo = Births { are_kept: has_births } {
    play(edit writer, is_banner_known, steps)
  }

  expect_once_in_order(writer, summary)
  expect_gaps_in_place(writer, summary)
  expect_no_silent_loss(writer, summary)
  expect_no_false_alarm(writer, has_births)
}

test "logs that are only a banner cause no repeats, and no loss that could have been noticed" (
  style: Style,
  habits: Habits,
  steps: List<Step>,
  is_banner_known: Bool,
  has_births: Bool,
) {
  var writer = Controller { style, habits, has_bare_banners: true }
  summary = with FileInfo = Births { are_kept: has_births } {
    play(edit writer, is_banner_known, steps)
  }

  expect_once_in_order(writer, summary)

  // A rotation that leaves the same banner in the same inode shows only by a birth or a copy.
  if has_births and not steps.has(:expire) { expect_no_silent_loss(writer, summary) }
}

// A controller that does the same every night, as logrotate does. Runs of random steps seldom get
// through several rotations with the follower caught in the middle of one.
data Routine { is_copied: Bool, delays_compression: Bool, keeps_times: Bool, keeps_all: Bool }

type Pause = look | save | kill | start | restart | restart_and_look
type CallCount = Int where 0 <= it <= 12

// Each is some of the controller's system calls, and then what happens to the follower.
type Stints = List<(CallCount, Pause)> where it.size <= 16

table steps_of(pause: Pause) -> List<Step> {
  :look             => [:look]
  :save             => [:look, :commit]
  :kill             => [:kill]
  :start            => [:start]
  :restart          => [:commit, :kill, :start]
  :restart_and_look => [:commit, :kill, :look]
}

fn Routine.controller(self) -> Controller {
  Controller {
    style: if @is_copied { :copy_and_truncate } else { :rename },
    habits: Habits { is_slow: true, keeps_times: @keeps_times },
    has_bare_banners: false,
  }
}

fn Routine.next_step(self, writer: Controller) -> Step {
  uncompressed = writer.rotated.count(rotated => not rotated.suffixes.has(".gz"))
  if writer.is_about_to_truncate { return :rotate }
  if uncompressed > if @delays_compression { 1 } else { 0 } { return :compress }
  if writer.rotated.size > 3 and not @keeps_all { return :expire }
  if writer.lines < 2 * writer.banners { :write } else { :rotate }
}

fn Follower.play_routine(
  edit self,
  edit writer: Controller,
  routine: Routine,
  stints: [(CallCount, Pause)],
) -> Text {
  writer.begin_log()
  for step in steps_of(:save) { @take_step(edit writer, step) }
  for (count, pause) in stints {
    for _ in 0..count {
      @take_step(
        edit writer,
        if writer.job.is_empty() { routine.next_step(writer) } else { :rotate },
      )
    }

    for step in steps_of(pause) { @take_step(edit writer, step) }
  }

  for step in last_steps { @take_step(edit writer, step) }
  summarize(io.read("out/archive.tsv"))
}

fn expect_routine_to_land(
  routine: Routine,
  stints: [(CallCount, Pause)],
  is_banner_known: Bool,
  are_reports_late: Bool,
  births: Births,
) {
  var writer = routine.controller()
  var follower = Follower { ..Follower.new(is_banner_known), are_reports_late }
  summary = with FileInfo = births { follower.play_routine(edit writer, routine, stints) }
  expect_once_in_order(writer, summary)
  expect_gaps_in_place(writer, summary)
  expect_no_false_alarm(writer, births.are_kept)
}

test "every line of a nightly routine lands once and in order, wherever the follower is restarted" (
  routine: Routine,
  stints: Stints,
  is_banner_known: Bool,
  are_reports_late: Bool,
  births: Births,
) {
  expect_routine_to_land(routine, stints, is_banner_known, are_reports_late, births)
}

// Each line is the stints of a routine, which generated runs once found a fault with.
const past_stints = """
  12:save 4:save 4:kill 4:save
  9:kill 9:save 4:start 11:start 9:start
  2:restart 11:restart 4:save 1:restart 10:restart 10:start 4:save
  12:kill 2:save 8:kill 11:kill 5:start 1:save 6:start 5:save 5:start 9:start
  10:look 12:look 12:look 12:restart 1:save 1:look 12:look 12:look 12:save
  1:save 9:start 9:look 8:save 8:save 4:save 7:start
  """

test "routines that once went wrong" {
  stints = past_stints.lines()[each(0..past_stints.lines().size)].words().map(word => {
    (count, some(pause)) = word.cut(':') else panic("no colon")
    (
      CallCount(count.to_int() else panic("no count")),
      Pause.from_name(pause) else panic("no such pause"),
    )
  })

  routine = Routine {
    is_copied: each(false, true),
    delays_compression: each(false, true),
    keeps_times: each(false, true),
    keeps_all: false,
  }

  expect_routine_to_land(routine, stints, false, each(false, true), Births {
    are_kept: each(false, true),
  })
}

// A job that stalls for the whole linger is taken to have ended, so this lets none do that. Nor
// does a running follower leave a report unread for that long.
fn without_stalls(steps: [Step]) -> List<Step> {
  steps.flat_map(step => if step is :linger {
    [Step.finish_job, :look, :look, :linger]
  } else {
    [step]
  })
}

test "renames alone never leave a gap" (steps: List<Step>, habits: Habits, is_banner_known: Bool) {
  var writer = Controller { style: :rename, habits, has_bare_banners: true }
  harmless =
    steps.filter(step => step is not :compress | :compress_and_keep | :expire | :change_style)
  summary = with FileInfo = Births {} {
    play(edit writer, is_banner_known, without_stalls(harmless))
  }

  expect not summary.contains("<")
}

test "no log is said to be missed if none was deleted, whenever the follower starts" (
  is_copied: Bool,
  habits: Habits,
  steps: List<Step>,
  are_reports_late: Bool,
  births: Births,
) {
  style: Style = if is_copied { :copy_and_truncate } else { :rename }
  var writer = Controller { style, habits, has_bare_banners: false }
  var follower = Follower { ..Follower.new(false), are_reports_late }
  harmless = steps.filter(step => step is not :expire | :change_style)
  summary = with FileInfo = births { follower.play(edit writer, without_stalls(harmless)) }
  expect not summary.contains("<missed>")
}

// A night's work for a slow controller that keeps two logs, at a step for each system call.
const night: List<Step> = [
  :expire,
  :rotate,
  :rotate,
  :rotate,
  :compress,
  :compress,
  :compress,
  :compress,
  :compress,
]

test "the watch can begin at any point of a compressed rotation, and the first look at any later one"
    with FileInfo = Births {} {
  (watched_at, looked_at) = (each(0..=night.size), each(0..=night.size))
  if looked_at < watched_at { return }
  is_copied = each(false, true)
  var writer = Controller {
    style: if is_copied { :copy_and_truncate } else { :rename },
    habits: Habits { is_slow: true, keeps_times: true },
    has_bare_banners: false,
  }

  var steps = List<Step>()
  for _ in 0..2 {
    steps.extend(
      if is_copied { [Step.rotate, :finish_job, :rotate] } else { [Step.rotate, :finish_job] }
    )
    steps.extend([Step.look, :compress, :finish_job, :look, :commit])
  }

  steps.push(:kill)
  steps += night[..watched_at]
    + [Step.start]
    + night[watched_at..looked_at]
    + [Step.look]
    + night[looked_at..]
  var follower = Follower { ..Follower.new(false), are_reports_late: each(false, true) }
  summary = follower.play(edit writer, steps)
  expect summary.replace(" <copied>", "") == "B 1 B 2 B 3 B 4"
}

test "a late report from before the first look isn't taken for that of the next removal"
    with FileInfo = Births {} {
  var writer = Controller { style: :rename, has_bare_banners: false }
  var follower = Follower { ..Follower.new(false), are_reports_late: true }
  before: List<Step> = [:rotate, :rotate, :look, :compress, :look, :commit, :kill]
  summary =
    follower.play(edit writer, before + [Step.start, :compress, :look, :expire, :look, :look])
  expect summary == "B 1 B 2 B 3"
}

test "a rotation that's caught between two renames isn't taken for a hole in the numbers"
    with FileInfo = Births {} {
  var writer = Controller {
    style: :rename,
    habits: Habits { is_slow: true },
    has_bare_banners: false,
  }

  steps: List<Step> = [:kill, :rotate, :finish_job, :rotate, :look]
  expect play(edit writer, false, steps) == "B 1 B 2 B 3"
}

// Summarizes the records that came from `live` and its rotations.
fn Follower.summary_of(self, live: Str) -> Text {
  var own = ""
  for record in io.read_text("out/archive.tsv").lines() {
    number = record.trim_prefix("T1\t").cut(':').0.to_int() else panic("malformed: {record}")
    name = if number == 0 { record.cut_last('(').1 else "" } else { @log_names[number][..] }
    if name.starts_with(live) { own.add("{record}\n") }
  }

  summarize(own)
}

// The follower's steps are the same whoever has the turn. The trouble is with the neighbor's files.
type Turn = own(Step) | neighbor(Step) | trouble(Trouble?)

// Returns a summary of the first writer's records. Each writer begins its log at its first turn, so
// either may come first.
fn play_beside(
  edit writer: Controller,
  take neighbor: Controller,
  is_banner_known: Bool,
  turns: [Turn],
) -> Text {
  var follower = Follower.new(is_banner_known)
  for turn in turns + last_steps.map(step => Turn.own(step)) {
    match turn {
      :own(step) => follower.take_turn(edit writer, step)
      :neighbor(step) => follower.take_turn(edit neighbor, step)
      :trouble(trouble) => follower.trouble = trouble.map(it => (copy neighbor.live, it))
    }
  }

  follower.summary_of(writer.live)
}

fn play_on_new_disk(
  take writer: Controller,
  neighbor: Controller,
  turns: [Turn],
  is_banner_known: Bool,
  births: Births,
) -> Text {
  with Fs, Disk, FileInfo, FileControl = FakeDisk.new() {
    with FileInfo = births { play_beside(edit writer, neighbor, is_banner_known, turns) }
  }
}

fn Follower.take_turn(edit self, edit writer: Controller, step: Step) {
  if writer.banners == 0 { writer.begin_log() }
  @take_step(edit writer, step)
}

type Naming = unrelated | same_start | numbered

table names_of(naming: Naming) -> (Str, Str) {
  :unrelated  => ("wt.log", "service.log")
  :same_start => ("T07-events.log", "T07-service.log")
  :numbered   => ("wt.log", "wt2.log")
}

test "a log has the same lines, fragments and gaps beside another as it has alone" (
  styles: (Style, Style),
  bare_banners: (Bool, Bool),
  slow_compressions: (Bool, Bool),
  naming: Naming,
  turns: List<Turn>,
  is_banner_known: Bool,
  births: Births,
) {
  sim.set_max_delay(0ms)  // Trouble takes more calls, and gaps depend on times.

  // With no births, gaps depend on which inodes are reused, and a followed neighbor's are held
  // open.
  frees_inodes = births.are_kept
  (live, other) = names_of(naming)
  writer = Controller {
    style: styles.0,
    has_bare_banners: bare_banners.0,
    compresses_slowly: slow_compressions.0,
    live,
    frees_inodes,
  }

  neighbor = Controller {
    ..writer,
    style: styles.1,
    has_bare_banners: bare_banners.1,
    compresses_slowly: slow_compressions.1,
    live: other,
    lines: 1000,
  }

  hidden = Controller { ..neighbor, live: ".{other}" }
  expect play_on_new_disk(writer, neighbor, turns, is_banner_known, births)
    == play_on_new_disk(writer, hidden, turns, is_banner_known, births)
}

test "two logs that reuse each other's inodes lose no line or gap, even with no times of birth" (
  styles: (Style, Style),
  turns: List<Turn>,
  is_banner_known: Bool,
) {
  // These are the looks that `script` adds.
  var all: List<Turn> =
    turns.first_items(1).filter(turn => turn is :neighbor(_)) + [Turn.own(:look), :own(:commit)]
  for turn in turns {
    if turn is :own(:change_style) { all.extend([Turn.own(:look), :own(:commit)]) }
    all.push(turn)
  }

  var writer = Controller { style: styles.0, has_bare_banners: false }
  neighbor = Controller { ..writer, style: styles.1, live: "service.log", lines: 1000 }
  summary = with FileInfo = Births { are_kept: false } {
    play_beside(edit writer, neighbor, is_banner_known, all)
  }

  expect_once_in_order(writer, summary)
  expect_gaps_in_place(writer, summary)
}

test "a neighbor's copy that has gone lends a log neither its inode nor its contents" {
  is_bare = each(false, true)
  style: Style = if is_bare { :copy_and_truncate } else { :rename }
  writer = Controller { style, has_bare_banners: is_bare }
  neighbor = Controller { ..writer, style: :copy_and_truncate, live: "wt2.log", lines: 1000 }
  turns: List<Turn> = if is_bare {
    [
      :neighbor(:rotate),
      :own(:look),
      :own(:linger),
      :own(:look),
      :own(:rotate),
      :neighbor(:rotate),
      :neighbor(:expire),
    ]
  } else {
    [
      :own(:rotate),
      :neighbor(:rotate),
      :neighbor(:rotate),
      :own(:look),
      :neighbor(:expire),
      :own(:compress),
    ]
  }

  expect play_on_new_disk(writer, neighbor, turns, false, Births { are_kept: is_bare })
    == if is_bare { "B <lookalike>" } else { "B 1 <copied> B 2" }
}

type TroubledStep = step(Step) | trouble(Trouble?)

test "a log whose own files can't be read for a while still lands once and in order" (
  style: Style,
  habits: Habits,
  steps: List<TroubledStep>,
  is_banner_known: Bool,
  births: Births,
) with FileInfo = births {
  var writer = Controller { style, habits, has_bare_banners: false }
  var follower = Follower.new(is_banner_known)
  writer.begin_log()
  for step in steps_of(:save) { follower.take_step(edit writer, step) }
  for troubled in steps {
    match troubled {
      :step(:change_style) => {}  // As `script` says, that needs a look that works.
      :step(step) => follower.take_step(edit writer, step)
      :trouble(trouble) => follower.trouble = trouble.map(it => (copy writer.live, it))
    }
  }

  follower.trouble = none
  for step in last_steps { follower.take_step(edit writer, step) }
  summary = summarize(io.read("out/archive.tsv"))
  expect_once_in_order(writer, summary)
  expect_gaps_in_place(writer, summary)
  if style is :rename and steps.all(step => step is not :step(:expire | :linger)) {
    expect not summary.contains("<missed>")
  }
}

type Link = hard | symbolic

// Gives each of the turbine's files a second name, and takes it from each that has lost its first.
fn Controller.update_links(edit self, kind: Link) {
  io.make_folders(path("links"))
  files = io.list("farm/T1").filter(entry => entry.stat.kind is :file)
  wanted = Map.of(files, entry => ("links/wt-{entry.stat.inode}.log", entry.name))
  linked = io.list_names(path("links")).map(name => "links/{name}")
  for name in linked {
    if not wanted.has(name) { @remove(name) }
  }

  for name, target in wanted {
    if linked.has(name) { continue }
    @reports.push(:created(name))
    match kind {
      :hard => link(target, name)
      :symbolic => symlink("../{target}", name)
    }
  }
}

fn play_with_links(take writer: Controller, steps: [Step], links: Link?) -> Text {
  with Fs, Disk, FileInfo, FileControl = FakeDisk.new() {
    with FileInfo = Births {} {
      var follower = Follower.new(false), has_looked = false
      writer.begin_log()
      writer.reports.clear()  // That was before the watch began.
      for step in script(steps) {
        if links is some(kind) and step is :look {
          writer.update_links(kind)

          // No follower could tell a link that goes before its first look from a log.
          if has_looked { follower.collect_reports(edit writer) } else { writer.reports.clear() }
        }

        if step is :look | :kill { has_looked = step is :look }
        follower.take_step(edit writer, step)
      }

      summarize(io.read("out/archive.tsv"))
    }
  }
}

test "links to a turbine's files change nothing in the archive" (
  style: Style,
  habits: Habits,
  has_bare_banners: Bool,
  steps: List<Step>,
  kind: Link,
) {
  // Links take more calls, and gaps depend on times, so the runs only match if calls take none.
  sim.set_max_delay(0ms)
  writer = Controller { style, habits, has_bare_banners }
  expect play_with_links(writer, steps, kind) == play_with_links(writer, steps, none)
}

table LockKind | suffix: Str {
  lock         | ".lock"
  lck          | ".lck"
  pid          | ".pid"
}

table LockStem | text: Str {
  live         | "wt.log"
  rotated      | "wt.log.1"
  stray        | "service.log"
}

type LockUse = write | write_packed | rewrite | forbid | remove | move_out | rename(LockKind)
type LockTurn = own(Step) | lock(LockStem, LockKind, LockUse)

fn Controller.use_lock(edit self, stem: Str, kind: LockKind, use: LockUse) {
  name = "{stem}{kind.suffix}"
  if not io.exists(path(name)) { @add(name, "") }
  file_details.chmod(path(name), if use is :forbid { 0 } else { 0o644 })
  match use {
    :write => @add(name, "B\n")
    :write_packed => @add(name, gzip.compress("B\n")[..12])
    :rewrite => write_over(name, "4711\n")
    :forbid => {}
    :remove => @remove(name)
    :move_out => {
      io.rename(path(name), "shipped")
      @reports.push(:moved_away(name))
    }
    :rename(next) => {
      rename(name, "{stem}{next.suffix}")
      @reports.extend([Report.moved_away(name), :moved_here("{stem}{next.suffix}")])
    }
  }
}

fn write_over(name: Str, contents: Str) {
  truncate(name)
  append(name, contents)
}

// The locks' names start with `prefix`.
fn play_with_locks(take writer: Controller, turns: [LockTurn], prefix: Str) -> Text {
  with Fs, Disk, FileInfo, FileControl = FakeDisk.new() {
    with FileInfo = Births {} {
      var follower = Follower.new(false)
      writer.begin_log()
      for turn in turns + last_steps.map(step => LockTurn.own(step)) {
        match turn {
          :own(step) => follower.take_step(edit writer, step)
          :lock(stem, kind, use) => writer.use_lock("{prefix}{stem.text}", kind, use)
        }

        follower.collect_reports(edit writer)
      }

      io.read_text("out/archive.tsv")
    }
  }
}

test "lock files change nothing in the archive, however they come and go" (
  style: Style,
  habits: Habits,
  turns: List<LockTurn>,
) {
  sim.set_max_delay(0ms)  // Gaps depend on times, so the two runs need the same clock.
  writer = Controller { style, habits, has_bare_banners: false }
  expect play_with_locks(writer, turns, "") == play_with_locks(writer, turns, ".")
}

// Each line is a style and then steps, which generated runs once found a fault with.
const past_failures = """
  rename kill rotate change_style write compress rotate
  delete rotate change_style kill write change_style rotate
  delete write rotate write change_style kill rotate
  rename rotate rotate compress
  delete rotate change_style write change_style rotate rotate write rotate change_style rotate rotate compress
  delete rotate write look linger look rotate change_style change_style write rotate rotate
  rename write rotate change_style change_style rotate compress
  copy_and_truncate rotate write change_style rotate change_style compress
  delete rotate change_style change_style rotate change_style rotate rotate
  rename rotate expire change_style change_style rotate rotate
  delete rotate change_style change_style rotate change_style change_style rotate rotate
  delete rotate change_style rotate rotate rotate expire expire kill rotate expire rotate expire rotate
  delete kill rotate change_style write rotate expire write rotate compress
  copy_and_truncate rotate change_style change_style rotate compress rotate compress rotate compress
  copy_and_truncate write rotate write change_style rotate compress look expire
  delete rotate change_style rotate linger rotate write change_style rotate rotate
  copy_and_truncate write rotate look rotate compress
  delete rotate look rotate change_style kill rotate
  copy_and_truncate rotate change_style rotate change_style rotate rotate rotate compress compress change_style compress kill
  copy_and_truncate rotate change_style change_style rotate rotate expire rotate compress
  rename rotate look write rotate expire write rotate
  copy_and_truncate rotate rotate write rotate change_style rotate change_style rotate look compress compress
  copy_and_truncate rotate write look rotate change_style change_style rotate
  copy_and_truncate write rotate rotate compress_and_keep change_style rotate
  delete change_style rotate compress_and_keep rotate change_style compress
  delete rotate change_style change_style rotate change_style change_style rotate rotate kill rotate expire
  copy_and_truncate rotate rotate compress rotate change_style rotate compress change_style rotate look compress
  rename rotate finish_job expire rotate finish_job compress compress look finish_job expire rotate finish_job expire
  rename write rotate finish_job compress_and_keep finish_job rotate finish_job rotate look
  rename rotate finish_job expire rotate finish_job compress_and_keep finish_job rotate look
  copy_and_truncate rotate rotate look write expire look rotate
  copy_and_truncate rotate rotate change_style kill expire change_style rotate expire rotate expire
  rename rotate finish_job compress compress compress look linger look finish_job change_style change_style write rotate finish_job rotate
  rename rotate finish_job compress_and_keep finish_job rotate look finish_job change_style change_style look compress finish_job rotate finish_job rotate
  copy_and_truncate rotate change_style rotate change_style compress finish_job rotate finish_job compress compress expire change_style rotate
  rename rotate rotate write rotate compress compress change_style write change_style rotate compress
  """

test "sequences that once went wrong" {
  words = past_failures.lines()[each(0..past_failures.lines().size)].words().list()
  style = Style.from_name(words[0]) else panic("no such style")
  steps = words[1..].map(word => Step.from_name(word) else panic("no such step"))
  habits = Habits { is_slow: each(false, true), keeps_times: each(false, true) }
  var writer = Controller { style, habits, has_bare_banners: each(false, true) }
  births = Births { are_kept: each(false, true) }
  summary = with FileInfo = births { play(edit writer, false, steps) }
  expect_once_in_order(writer, summary)
  if writer.has_bare_banners { return }
  expect_gaps_in_place(writer, summary)
  expect_no_false_alarm(writer, births.are_kept)
}

test "a banner that's copied, written again and deleted isn't lost silently"
    with FileInfo = Births {} {
  var writer = Controller { style: :copy_and_truncate, has_bare_banners: true }
  summary = play(edit writer, false, [:rotate, :rotate, :change_style, :compress, :rotate])
  expect summary == "B B <lookalike>"
}

test "a copy has its gap even if its original has been renamed since" with FileInfo = Births {} {
  var writer = Controller { style: :copy_and_truncate, has_bare_banners: true }
  steps: List<Step> = [:rotate, :change_style, :change_style, :write, :rotate, :rotate]
  expect play(edit writer, false, steps) == "B B <copied> B"
}

test "a log with only a banner isn't taken for a copy while there's no live file"
    with FileInfo = Births {} {
  var writer = Controller {
    style: :rename,
    habits: Habits { is_slow: true },
    has_bare_banners: true,
  }

  twice: List<Step> = [:rotate, :finish_job, :rotate, :finish_job]
  steps = twice + [Step.write, :rotate, :rotate, :rotate, :look]
  expect play(edit writer, false, steps) == "B B B 1 B"
}
