// Releases with symlinks in them, which stay inside or lead into another release.
import fake_net
import file_details
import io
import sim
import sockets { FakeSignals }
import system { Disks, FakeDisk, FakeEnv, FakeLog, FakeStdout }
import tasks
import unix
import ../kernel { Kernel }
import ../machine {
  FakeKernel, boot, deploy_two_releases, link_in, point_current_at, r1, r2, run_process, web, write,
}
import ../main { Run, halfold, hold, watch_while, with_state }
import ../workers { Pid }

with Fs, Disk, Disks, FileInfo, FileControl = FakeDisk.new(),
  Kernel = FakeKernel {},
  Env = FakeEnv { vars: Map(), arguments: [] },
  Stdout = FakeStdout.new(),
  unix.Process, unix.ProcessControl = unix.FakeProcess.new(),
  Signals = FakeSignals.new(),
  unix.Watch = unix.FakeWatch.new(),
  Log = FakeLog.new(),
  fake_net

test "a file that the new release links to in the old one doesn't make a worker mixed" {
  deploy_two_releases()
  write("{r1}/vendor-1.2/lib.py", "lib")
  file_details.make_symlink("../r1/vendor-1.2", "/srv/releases/r2/vendor")
  run_process(web(7), ["{r2}/app.so", "{r1}/vendor-1.2/lib.py"])
  expect halfold("-r /srv/releases -p 7").exit_code == 0
}

test "a link to a whole release, or to another of its files, doesn't hide a mixed worker" {
  deploy_two_releases()
  target = each("../r1", "..", "../r1/lib.so", "../r1/app", "../r2", "/nowhere")
  write("{r1}/app/a", "a")
  file_details.make_symlink(system.any_path(target), "/srv/releases/r2/link")
  run_process(web(7), ["{r1}/app.so", "{r2}/form.html"])
  expect halfold("-r /srv/releases -p 7").exit_code == 1
}

test "identical bytes behind a link don't make a worker mixed, and other bytes do" {
  for release in [r1, r2] { write("{release}/app.py", release) }
  point_current_at(r2)
  var path = "themes/form.html"
  if each(true, false) {
    write("{r1}/form.html", "same")
    link_in(r2, "form.html", path)
  } else {
    path = "m/.pnpm/foo@1.1/i.js"
    write("{r1}/m/.pnpm/foo@1.0/i.js", "same")
    link_in(r1, "m/foo", ".pnpm/foo@1.0")
    link_in(r2, "m/foo", ".pnpm/foo@1.1")
  }

  hold(4312, ["{r1}/app.py", "{r2}/{path}"])
  write("{r2}/{path}", "same")
  output = """
    Releases: r1, r2
    Current: r2
    Worker 4312 (web) fits r1, by 2 files.
      It's outdated, so the next file that it loads could make it mixed.
    1 worker, 0 mixed.
    Restart in this order:
      1. 4312 (web): outdated
    """
  expect halfold("-r /srv/releases -c /srv/current -n web") == Run { exit_code: 0, output }

  write("{r2}/{path}", "other")
  run = halfold("-r /srv/releases -c /srv/current -n web")
  expect run.exit_code == 1
  expect run.output.contains("2 files.\n  r1/app.py fits only r1\n  r2/{path} fits only r2\n1 w")
}

test "a link to the top that both releases share, or to a folder above them, hides nobody" {
  deploy_two_releases()
  point_current_at(r2)
  target = each("/srv/current", "..", "/srv", r1, r2)
  for release in [r1, r2] { link_in(release, "link", target) }
  run_process(web(7), ["{r1}/app.so", "{r2}/form.html"])
  expect halfold("-r /srv/releases -p 7").exit_code == 1
}

test "a sound worker is said to fit each release that a link lets it" {
  write("{r1}/form.html", "same")
  write("{r2}/themes/form.html", "same")
  link_in(r2, "form.html", "themes/form.html")
  run_process(web(7), ["{r2}/themes/form.html"])
  expect halfold("-r /srv/releases -p 7").output.contains("fits r1, r2, by 1 file.")
}

test "a link is remembered from one run to the next, after it's removed" {
  boot("first")
  deploy_two_releases()
  write("{r1}/late.html", "same")
  write("{r2}/themes/late.html", "same")
  link_in(r2, "late.html", "themes/late.html")
  run_process(web(7), ["{r1}/app.so"])
  expect halfold(with_state).exit_code == 0
  io.remove("/srv/releases/r2/late.html")
  run_process(web(7), ["{r2}/themes/late.html"])
  expect halfold(with_state).output.contains("fits r1, by 2 files.")
}

// A restart can't help a worker that has only used the current release, so it's never asked for.
test "a worker that opens all its files in the current release is left alone" {
  deploy_two_releases()
  for release in [r1, r2] { write("{release}/public/css/site.css", release) }
  point_current_at(r2 + each("", "/public", "/public/css"))
  releases = each("-r /srv/releases", "{r1} {r2}")

  // Its library may be a link, or be below one, and may lead on to another.
  for folder in ["{r1}/v1", "{r2}/v2", "/srv/shared"] { write("{folder}/lib.py", folder) }
  io.make_folders("/srv/releases/r1/v0")
  file_details.make_symlink("../v1/lib.py", "/srv/releases/r1/v0/lib.py")
  file_details.make_symlink(".", "/srv/releases/r1/v0/again")
  vendor = each("{r1}/v0", "{r1}/v1", "{r2}/v2", "/srv/shared")
  file_details.make_symlink(system.any_path(vendor), "/srv/releases/r2/vendor")
  file_details.make_symlink("../r1/app.so", "/srv/releases/r2/old.so")

  // The kernel reports where each link led.
  opened = ["app.so", "public/css/site.css", "vendor/lib.py", "old.so"].map(path => {
    io.real_path(system.any_path("{r2}/{path}"))
  })

  run_process(web(7), opened.map(path => path[..]))
  run = halfold("{releases} -c /srv/current -p 7 {each("", "--for 1s")}")
  expect run.exit_code == 0 and not run.output.contains("Restart in this order")
}

// The rest of this file draws releases with links in them. It goes by what opening each path gives.
type Version = a | b
type InnerFile = absent | file(Version) | link_into_a | link_into_b
type InnerFolder = absent | folder(Version) | link_to_a | link_to_b | link_to_top

// A release has a/x and b/x, and in/x and in/m may be links.
data Tree { a: Version, b: Version, x: InnerFile, m: InnerFolder }

table Inner | path: Str {
  a_x       | "a/x"
  b_x       | "b/x"
  x         | "in/x"
  m_x       | "in/m/x"
  m_a_x     | "in/m/a/x"
  m_b_x     | "in/m/b/x"
}

fn Tree.make_files(self, release: Str) {
  write("{release}/a/x", @a.name)
  write("{release}/b/x", @b.name)
  if @x is :file(version) { write("{release}/in/x", version.name) }
  if @m is :folder(version) { write("{release}/in/m/x", version.name) }
}

fn Tree.make_links(self, release: Str) {
  if @x is :link_into_a { link_in(release, "in/x", "../a/x") }
  if @x is :link_into_b { link_in(release, "in/x", "{release}/b/x") }
  if @m is :link_to_a { link_in(release, "in/m", "../a") }
  if @m is :link_to_b { link_in(release, "in/m", "{release}/b") }
  if @m is :link_to_top { link_in(release, "in/m", "..") }
}

// The kernel's path for the file that opening this one gives, if any.
fn reached(release: Str, path: Str) -> Text? {
  io.real_path(system.any_path("{release}/{path}")) catch _ { none }
}

// Whether r1 has the same bytes at this path as r2 does.
fn is_alike(path: Str) -> Bool {
  reached(r1, path) is some(file)
    and io.read(system.any_path(file)) == io.read(system.any_path("{r2}/{path}"))
}

// The worker that has r1's code, and opens this path in r2.
fn Inner.worker(self) -> Pid { 7 + Int(self) }

fn link_and_open(first: Tree, second: Tree) {
  first.make_links(r1)
  second.make_links(r2)
  for inner in Inner.all {
    if reached(r2, inner.path) is some(file) { hold(inner.worker(), ["{r1}/app.so", file]) }
  }
}

test "a release explains a file just if it has the same bytes at a path that leads to the file" (
  first: Tree,
  second: Tree,
) {
  set_time_limit(120s)
  sim.set_max_delay(0ms)
  deploy_two_releases()
  first.make_files(r1)
  second.make_files(r2)
  run_process(web(6))
  ignores_links = each(false, true)
  options = if ignores_links { "--ignore /in" } else { "" }
  run = if each(false, true) {
    for number in 0..100 { write("{r1}/{number}.py", "") }  // These put off its next listing.
    watch_while("--for 1s --interval 0.4s {options}", () => {
      _ = tasks.sleep(300ms)
      link_and_open(first, second)
    })
  } else {
    link_and_open(first, second)
    halfold("-r /srv/releases -n web {options}")
  }

  for inner in Inner.all {
    file = reached(r2, inner.path) else continue
    if ignores_links and file.contains("/in/") { continue }
    worker = "Worker {inner.worker()} (web)"

    // No worker is called mixed, even for a moment, if r1 would have given it all that it opened.
    if is_alike(inner.path) { expect not run.output.contains("{worker} is MIXED") }

    fits = Inner.all.any(other => reached(r2, other.path) == file and is_alike(other.path))
    expect run.output.contains("{worker} is MIXED") == not fits
    expect run.output.contains("{worker} fits r1, by 2 files.") == fits
  }
}
