// What the system says about the program's own file descriptors.

import io
import unix { Process }

// Under a lower limit the runtime can't follow the links in /dev/fd, and complains of each try.
const min_limit_to_look = 7

fn limit() -> Int {
  if Process.resource_limit(:files) is :ok(soft, _) { soft } else { Int.max_value() }
}

// How many more may be opened. Any number may have been inherited, so those in use are counted.
pub fn free() -> Int {
  if limit() < min_limit_to_look { return 0 }

  in_use = io.list_names("/dev/fd") catch e {
    // A system with no /dev/fd doesn't say. Otherwise, there may not even be enough to look with.
    return if e.reason is :missing { limit() } else { 0 }
  }

  limit() - in_use.size
}

// The ordinary files that standard output and standard error are going to, as far as it can tell.
pub fn output_files() -> List<io.Stat> {
  if limit() < min_limit_to_look { return [] }

  streams: [Path; 2] = ["/dev/fd/1", "/dev/fd/2"]
  streams.filter_map(stream => io.stat(stream) catch _ { none }).filter(stat => stat.kind == :file)
}
