// Scenes run the real main on a simulated network, disk and clock.
import calls { ExportCall }
import tasks
import server/scenarios { Call, Reply, TestClient, wait }
import ./account { joined }  // so that stet eval has it

// Starts the server and runs a scene.
pub fn play(scene: fn()) { play_on([], scene) }

// The disk begins with `files`. Put any settings that the server needs here, as in "LIMIT=5".
pub fn play_on(files: [(Str, [u8])], scene: fn()) {
  settings: [Str] = [
    "ADMIN_EMAIL=admin@example.com",
    "ADMIN_PASSWORD=a-password",
    "SMTP={scenarios.mail_relay_address("smtp")}",
    "MAIL_FROM=app@example.com",
    "SITE_URL=https://app.example",
  ]

  scenarios.run(main, settings: settings, files: files, scene)
}

// Sends a call, and gives the screens that are open time to follow.
pub fn send_and_wait<T: Owned>(person: TestClient, call: ExportCall<T>) {
  _ = person.send(call)
  wait(5s)
}

// How many milliseconds a caller waits before sending. That's up to a few times as long as a call
// takes, so calls come in either order, and overlap at each of their steps.
pub type Delay = Int where 0 <= it <= 20

// Sends each request after its delay. A scene gets few orders from `simulate` alone, so a test of a
// race takes the delays as its parameter, and then runs in a new order for each that's drawn.
pub fn race(requests: [Call], delays: [Delay]) -> List<Reply> {
  simulate(only: [], () => tasks.map_index(requests.size, i => {
    wait(1ms * delays[i])
    requests[i].send()
  }))
}
