// The month and the policy with which tests start a node or a cluster.
import ../cluster { Cluster }
import ../months { Month }
import ../node { Node, Policy }

pub const january: Month = 2027 * 12
const usual_allowance = 2

fn policy(allowance: Size) -> Policy {
  Policy { allowance, gifts: 2, places: 2, gift_key: "the newspaper's key" }
}

pub fn new_node(allowance: Size = usual_allowance) -> Node { Node(policy(allowance), january) }

// It has three regions.
pub fn new_cluster(seed: u64) -> Cluster { Cluster(policy(usual_allowance), 3, january, seed) }
