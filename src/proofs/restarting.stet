// Why a node that restarts from its disk answers as it did before the crash.
part of node

pub proof fn a_crash_changes_no_answer(node: Node, identity: Identity) {
  spec restarted = Node.restart(node.policy, node.disk())

  claim restarted.month == node.month and restarted.policy == node.policy
  claim restarted.current().agrees_on(identity, node.current())
}

pub proof fn a_crash_changes_no_count(node: Node, giver: Identity, link: LinkName) {
  spec restarted = Node.restart(node.policy, node.disk())

  claim restarted.current().links_made(giver) == node.current().links_made(giver)
  claim restarted.current().places_taken(link) == node.current().places_taken(link)

  ledgers_agree_on_giving(restarted.current(), node.current(), giver, link)
}
