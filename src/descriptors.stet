// What the system says about the program's own file descriptors.

import io
import unix { Process }

// Under a lower limit the runtime can't follow the links in /dev/fd, and complains of each try.
const min_limit_to_look = 7

pub fn limit() -> Int {
  if Process.resource_limit(:files) is :ok(soft, _) { soft } else { Int.max_value() }
}

// The ordinary files that standard output and standard error are going to, as far as it can tell.
pub fn output_files() -> List<io.Stat> {
  if limit() < min_limit_to_look { return [] }

  streams: [Path; 2] = ["/dev/fd/1", "/dev/fd/2"]
  streams.filter_map(stream => io.stat(stream) catch _ { none }).filter(stat => stat.kind == :file)
}
