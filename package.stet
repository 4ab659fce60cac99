stet 55 sha384:26ddffcae810c9e652173bd82c143449b901fbec22662ef3d37be99e9c436ea6b13803723d2f2c6d0cbd96cded67af8a

// All that this program may access. If its code needs more, stet check says what to add.
limits src/main.stet
  // The links in a release may lead anywhere, and have to be followed as a worker would.
  may read anything
  may edit $--state

  // These are Unix sockets only. The one in --state is named by its real path, which may be anywhere.
  may listen on $--state, /
  may connect to $--state, /
  only src/desk may use network
  only src/access, src/coverage, src/desk, src/hashing, src/releases, src/scout may use system.any_path
  only src/coverage, src/desk, src/listener, src/procfs may use src/kernel.Kernel

// A sandboxed library may not look at other processes, which is this one's whole job.
foreign src/kernel trusted
