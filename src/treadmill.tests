// The treadmill's tests are in lab/, by subject. These let them read its private state.
import ./gait { Gait }
import ./motors { Motors }
import ./plan { Plan }
import ./protocol { Status }
import ./walker { Walker }

pub fn motors_of(machine: Treadmill) -> read Motors { machine.motors }

pub fn gait_of(machine: Treadmill) -> read Gait { machine.gait }

pub fn walker_of(machine: Treadmill) -> read Walker { machine.deck.walker }

// This is none if there's no session.
pub fn plan_of(machine: Treadmill) -> Plan? { machine.game?.plan }

pub fn status_of(machine: Treadmill, seen_step: Size) -> Status { machine.status(seen_step) }
