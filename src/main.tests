// Starts the real server for a scene. The scenes are in src/scenes, with a file for each subject.
import server/scenarios

pub const admin_token = "a-long-token-for-the-tests"

const admin_setting: Text = "ADMIN_TOKENS=root:{admin_token}"

// Runs a scene against a new server, on a simulated network, disk and clock.
pub fn with_server(scene: fn()) { scenarios.run(main, settings: [admin_setting], scene) }

// The same, on a disk that has these files. The scene starts the server itself.
pub fn with_saved_files(files: [(Str, [u8])], scene: fn()) {
  scenarios.run(main, autostart: false, settings: [admin_setting], files: files, scene)
}
