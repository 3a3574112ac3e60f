// Which names are one employer because of links, whether directly or through other names.
import json { Json }
import ./matching { key_of }

// Two names that an administrator has linked. Their keys aren't saved, but are made afresh, so that
// a link goes on matching the declarations if the way of making keys changes.
pub data Link { first: Text, second: Text }
pub Link is Json  // All of it is public, so the page and the store share this type.

// One key in each chain is its head, and stands for them all. A key that's missing is its own head.
pub data Chains { heads: Map<Text, Text> = Map() }

pub fn Chains.head_of(self, key: Str) -> Text { @heads.get(key) else key }

pub fn Chains.are_one(self, name: Str, other: Str) -> Bool {
  @head_of(key_of(name)) == @head_of(key_of(other))
}

// Leaves out all but those keys, so that a proposal needn't save every link.
pub fn Chains.only(self, keys: [Text]) -> Chains {
  claim every key in keys { result.head_of(key) == @head_of(key) }

  var heads = Map<Text, Text>()
  for key in keys {
    if @heads.get(key) is some(head) { heads[key] = head }
  }

  Chains { heads }
}

// No link has one name inside that set of keys, and the other outside.
pub spec fn is_cut_off(keys: Set<Text>, links: [Link]) -> Bool {
  every link in links {
    keys.has(key_of(link.first)) == keys.has(key_of(link.second))
  }
}

pub fn from_links(links: [Link]) -> Chains {
  claim every link in links { result.are_one(link.first, link.second) }

  // Nothing else is joined: two keys only share a head if a chain of links leads from one to the
  // other.
  claim every keys: Set<Text> {
    if is_cut_off(keys, links) {
      every key: Text { keys.has(result.head_of(key)) == keys.has(key) }
    }
  }

  var chains = Chains {}
  for done, link in links {
    invariant every earlier in links[..done] { chains.are_one(earlier.first, earlier.second) }
    invariant every keys: Set<Text> {
      if is_cut_off(keys, links) {
        every key: Text { keys.has(chains.head_of(key)) == keys.has(key) }
      }
    }

    chains.join(key_of(link.first), key_of(link.second))
  }

  chains
}

fn Chains.join(edit self, one: Str, other: Str) {
  claim every key: Text {
    @head_of(key)
      == if (old self).head_of(key) == (old self).head_of(other) {
        (old self).head_of(one)
      } else {
        (old self).head_of(key)
      }
  }

  (kept, replaced) = (@head_of(one), @head_of(other))
  for _, edit head in @heads {
    if head == replaced { head = kept }
  }

  if not @heads.has(replaced) { @heads[replaced] = kept }
}
