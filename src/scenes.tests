// Helpers for tests that run the real server on a simulated network, disk and clock.
import json
import server/scenarios { TestClient, as_user }
import ./main

const tokens: [Str] = [
  "MANAGER_TOKENS=meg:[REDACTED]",
  "WORKER_TOKENS=will:[REDACTED]",
]

pub fn with_server(scene: fn()) { scenarios.run(main.main, settings: tokens, scene) }

pub fn manager() -> TestClient {
  as_user("meg").with_header("authorization", "Bearer [REDACTED]")
}

pub fn worker() -> TestClient {
  as_user("will").with_header("authorization", "Bearer [REDACTED]")
}

pub fn add_paddock(name: Str) {
  expect manager().post("/paddocks", json.object().put("name", name).finish()).status() == 201
}

pub data TestPlatform { id: Text, client: TestClient }

// Adds a platform that has been in service since well before the scene began.
pub fn add_platform(paddock: Str) -> TestPlatform {
  body =
    json.object().put("name", "trough").put("paddock", paddock).put("since", "2026-01-01T00:00:00Z")
  added = manager().post("/platforms", body.finish())
  id = added.text_at("id")
  TestPlatform {
    id,
    client: as_user(id).with_header("authorization", "Bearer {added.text_at("key")}"),
  }
}
