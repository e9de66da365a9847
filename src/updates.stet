// What an addition, a patch or a row of an import does to the part of a person that lists go by.
// Each is worked out and judged here, and saved by `stored_directory.save`. A patch and an import
// apply the two rules in different orders, and word their refusals differently.
import ./access
import ./attributes { AttributeChanges, Attributes }

// The defaults are what someone new starts from.
pub data State { is_active: Bool = true, attributes: Attributes = Map() }

pub data Update { before: State, after: State }

// If `active` is none, the person stays as they were.
pub fn Update.of(take before: State, active: Bool?, changes: AttributeChanges) -> Update {
  after = State {
    is_active: active else before.is_active,
    attributes: attributes.changed(before.attributes, changes),
  }

  Update { before, after }
}

pub fn Update.is_switch(self) -> Bool { @after.is_active != @before.is_active }

pub fn Update.changes_attributes(self) -> Bool { @after.attributes != @before.attributes }

pub fn Update.has_too_many_attributes(self) -> Bool {
  @after.attributes.size > attributes.max_attributes
}

// `id` is none for someone new.
pub fn switches_off_admin(id: Int?, active: Bool?) -> Bool {
  id == access.admin_id and active == false
}
