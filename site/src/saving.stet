// Keeps the scenario through a reload. Each tab has its own, so two can be compared side by side.
import json
import ./scenario { Scenario }

const key = "scenario"

// Returns none if nothing that can be read was saved.
pub fn load() -> Scenario? { json.try_decode<Scenario>(try Storage.get(:session, key)) }

pub fn save(scenario: Scenario) -> Bool { Storage.set(:session, key, json.encode(scenario)) }
