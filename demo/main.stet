// Chooses the configurations that a build system should test.

import covering { Model }

type Os = linux | mac | windows
type Compiler = gcc | clang | msvc

data Build { os: Os, compiler: Compiler, bits: Int, is_debug: Bool }

fn main() {
  var model = Model.new()
  os = model.add_parameter("os", Os.all)
  compiler = model.add_parameter("compiler", Compiler.all)
  bits = model.add_parameter("bits", [32, 64])
  debug = model.add_parameter("debug", [false, true])

  model.exclude([os.set_to(:linux), compiler.set_to(:msvc)])
  model.exclude([os.set_to(:mac), compiler.set_to(:msvc)])
  model.exclude([os.set_to(:mac), compiler.set_to(:gcc)])
  model.exclude([compiler.set_to(:clang), bits.set_to(32)])

  // This is the build that ships. The generator chooses its compiler.
  model.require_row([os.set_to(:linux), bits.set_to(64), debug.set_to(false)])

  table = model.generate(strength: 2)
  builds = table.rows.map(row => Build {
    os: os.value_in(row),
    compiler: compiler.value_in(row),
    bits: bits.value_in(row),
    is_debug: debug.value_in(row),
  })

  for build in builds {
    mode = if build.is_debug { "debug" } else { "release" }
    Console.print("{build.os} {build.compiler} {build.bits}-bit {mode}")
  }

  for group in table.impossible { Console.print("impossible: {group}") }
}
