// The server's time, for countdowns. It goes on ticking if the connection is lost.
import ../../src/check_ins

var device_time = Clock.now()
var correction = 0s

pub live now = @device_time + @correction

pub fn keep_ticking() {
  loop {
    @device_time = Clock.now()
    await sleep(5s)
  }
}

// A traveler may have set her device's clock by hand, so it can be hours out.
pub fn keep_set() {
  loop {
    await set() catch _ {}  // The last correction will do until the server is back.
    await sleep(5m)
  }
}

fn set() {
  server_time = await Server.check_ins.server_time()
  @device_time = Clock.now()
  @correction = server_time - @device_time
}
