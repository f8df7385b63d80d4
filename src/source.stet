// Reads the source folder into a Tree. The kernel says where each link leads, so the answer is the
// one that any other program gets.
import file_details
import io
import system
import ./access { Reach, Survey }
import ./tree { Entry, Node, Tree, top }

// Where a node is on the disk, by an absolute path with no links in it, and what was seen there.
pub data Origin { path: Text, stat: io.Stat }

// Why a name reaches neither a file nor a folder.
pub table Defect | message: Str {
  dangling       | "the link leads to nothing"
  circular       | "the link leads only to more links"
  special        | "it's a pipe, a socket or a device"
}

pub data LeftOut { path: Text, defect: Defect }

// `origins` has an item for each of the tree's nodes.
pub data Source { tree: Tree, origins: List<Origin>, reach: Reach, left_out: List<LeftOut> }

// The node's own path, as a message shows it.
pub fn Source.path_of(self, node: Size) -> Text { below(@origins[top].path, @origins[node].path) }

// Whether `path` is in any folder that the source reaches. It doesn't have to exist.
pub fn Source.would_hold(self, path: Path) -> Bool {
  @origins.any(origin => origin.stat.kind is :folder and io.is_within(path, disk_path(origin.path)))
}

// Passes a file's bytes to `f`. Fails if it's no longer the file that the plan was made for.
pub fn Source.read_file<E>(self, node: Size, f: fn([u8]) fails E | io.Error) fails E | io.Error {
  origin = @origins[node]
  file = file_details.open_regular_file(disk_path(origin.path))
  var bytes = 0
  file.read_with(chunk => {
    bytes += chunk.size
    f(chunk)
  })

  if bytes != origin.stat.size or file.stat() != origin.stat { fail file.error(:changed) }
}

pub data LinkLeadsOutside { link: Text, target: Text }

// Hard links to one file share a node. A folder goes by its path instead, because a folder that's
// mounted in two places can show different things in each.
type Identity = file(device: Int, inode: Int) | folder(Text)

type Scan {
  top_path: Text,
  allowed_folders: List<Text>,
  survey: Survey,
  origins: List<Origin> = [],
  node_by_identity: Map<Identity, Size> = Map(),
  left_out: List<LeftOut> = [],
}

// Links may lead anywhere in `folder`, or in one of the `outside` folders.
pub fn scan(folder: Path, outside: [Path] = []) -> Source {
  stat = io.stat(folder) else fail io.error(folder, :missing)
  if stat.kind is not :folder { fail io.error(folder, :not_folder) }

  top_path = io.real_path(folder)
  allowed_folders = outside.map(path => io.real_path(path)) + [top_path]
  var state = Scan { top_path, allowed_folders, survey: Survey.new(top_path) }
  var nodes = List<Node>()
  _ = state.node_for(Origin { path: top_path, stat })

  // Reading a folder adds an origin for each new thing in it.
  while nodes.size < state.origins.size {
    origin = state.origins[nodes.size]
    if origin.stat.kind is :folder {
      nodes.push(:folder(state.read_folder(origin)))
    } else {
      nodes.push(:file(u64(origin.stat.size)))
    }
  }

  Source {
    tree: Tree { nodes },
    origins: state.origins,
    reach: state.survey.reach,
    left_out: state.left_out,
  }
}

fn Scan.read_folder(edit self, origin: Origin) -> List<Entry> {
  path = disk_path(origin.path)
  folder = io.Folder.open_to_read(path)
  if not (folder.stat() is some(stat) and stat.is_same_file(origin.stat)) {
    fail io.error(path, :changed)
  }

  @survey.add_folder(folder, origin.path)

  var entries = List<Entry>()
  for listed in folder.list() {
    here = Origin { path: as_prefix(origin.path) + listed.name, stat: listed.stat }
    is_link = listed.stat.kind is :link
    match if is_link { @follow(here.path) } else { classify(here) } {
      :found(target) => entries.push(Entry { name: listed.name, node: @node_for(target), is_link })
      :defective(defect) => @left_out.push(LeftOut { path: below(@top_path, here.path), defect })
    }
  }

  entries.sort_by(entry => entry.name[..])
  entries
}

type Target = found(Origin) | defective(Defect)

fn classify(origin: Origin) -> Target {
  if origin.stat.kind is :file | :folder { :found(origin) } else { :defective(:special) }
}

fn Scan.follow(self, link: Str) -> Target {
  path = disk_path(link)
  found = io.stat(path) catch io.Error { reason: :invalid, .. } {
    // A path that's too long is also invalid, but then the link itself can't be read either.
    _ = file_details.link_target(path)
    return :defective(:circular)
  }

  stat = found else return :defective(:dangling)
  target = io.real_path(path)
  if not @allowed_folders.any(folder => is_within(target, folder)) {
    fail LinkLeadsOutside { link: below(@top_path, link), target }
  }

  classify(Origin { path: target, stat })
}

fn Scan.node_for(edit self, origin: Origin) -> Size {
  identity: Identity = if origin.stat.kind is :folder {
    :folder(origin.path)
  } else {
    :file(origin.stat.device, origin.stat.inode)
  }

  node = @node_by_identity.get_or_insert(identity, @origins.size)
  if node == @origins.size { @origins.push(origin) }
  @survey.add_path(node, origin.path)
  node
}

// Links are the input here, so they have to be able to choose a path. `follow` limits where to.
pub fn disk_path(absolute: Str) -> Path { system.any_path(absolute) }

pub fn folder_of(absolute: Str) -> Str {
  folder = absolute.cut_last('/').0
  if folder == "" { "/" } else { folder }
}

expect folder_of("/app/a") == "/app" and folder_of("/app") == "/" and folder_of("/") == "/"

fn as_prefix(folder: Str) -> Text {
  if folder == "/" { folder } else { "{folder}/" }
}

pub fn is_within(path: Str, folder: Str) -> Bool {
  path == folder or path.starts_with(as_prefix(folder))
}

// Shortens an absolute path for a message, if it's within `folder`.
fn below(folder: Str, path: Str) -> Text {
  if path == folder { "." } else { path.trim_prefix(as_prefix(folder)) }
}

expect is_within("/app/a", "/app") and is_within("/app", "/app") and is_within("/app", "/")
expect not is_within("/app-secrets/a", "/app")
