// Finds what the product's notices file leaves out.
import ./credits { Credits }
import ./policy { Policy, Rule }
import ./survey { Finding }
import ./words

// A place where a header names a holder.
pub data Mention { path: Text, line: Int, name: Text, key: credits.Key }

pub data Omissions {
  holders: List<Mention>,                // every mention of a holder who lacks a credit
  libraries: List<Rule>,                 // those that the notices file doesn't name
  libraries_with_no_notice: List<Rule>,  // those with no file to check, such as only a binary
}

pub fn Omissions.is_empty(self) -> Bool {
  @holders.is_empty() and @libraries.is_empty() and @libraries_with_no_notice.is_empty()
}

pub fn find(findings: [Finding], policy: Policy, notices: Credits) -> Omissions {
  claim every finding in findings {
    every name in finding.holders {
      key = credits.key_of(name)
      notices.mention(key)
        or policy.owners.map(key_of_text).has(key)
        or result.holders.any(mention => mention.key == key and mention.path == finding.path)
    }
  }

  claim every rule in policy.rules {
    if rule.library is some(name) {
      notices.mention(key_of_text(name)) or result.libraries.has(rule)
    }
  }

  claim every rule in policy.rules {
    if rule.library is some(name) {
      notices.mention_apart(key_of_text(name), library_keys(policy)) or result.libraries.has(rule)
    }
  }

  claim every mention in result.holders { not notices.mention(mention.key) }
  claim every mention in result.holders { is_from(mention, findings) }
  claim every rule in policy.rules {
    rule.library is none or result.libraries_with_no_notice.has(rule) or any finding in findings {
      finding.outcome is :checked(_) and policy.is_in_library(finding.path, rule)
    }
  }

  // No library is reported that's in order.
  claim every rule in result.libraries {
    rule.library is some(name)
      and not notices.mention_apart(key_of_text(name), library_keys(policy))
  }

  claim every rule in result.libraries_with_no_notice, finding in findings {
    not (finding.outcome is :checked(_) and policy.is_in_library(finding.path, rule))
  }

  libraries = policy.rules.filter(rule => rule.library is not none)
  keys = library_keys(policy)
  Omissions {
    holders: uncredited(mentions_in(findings), policy.owners.map(key_of_text), notices),
    libraries: libraries.filter(
      rule => rule.library is some(name) and not notices.mention_apart(key_of_text(name), keys)
    ),
    libraries_with_no_notice: libraries.filter(
      rule => not has_checked_file(rule, findings, policy)
    ),
  }
}

// Returns whether the mention shows the words of a holder who has its key, in a file that names
// them.
spec fn is_from(mention: Mention, findings: [Finding]) -> Bool {
  any finding in findings, name in finding.holders {
    mention.path == finding.path
      and mention.key == credits.key_of(name)
      and every word in name { mention.name.contains(word.text) }
  }
}

fn key_of_text(name: Str) -> credits.Key { credits.key_of(words.split(name)) }

fn library_keys(policy: Policy) -> List<credits.Key> {
  policy.rules.filter_map(rule => rule.library).map(key_of_text)
}

fn mentions_in(findings: [Finding]) -> List<Mention> {
  claim every finding in findings {
    every name in finding.holders {
      result.any(mention => mention.key == credits.key_of(name) and mention.path == finding.path)
    }
  }

  claim every mention in result { is_from(mention, findings) }

  var mentions = List<Mention>()
  for finding in findings {
    for name in finding.holders {
      key = credits.key_of(name)
      mentions.push(Mention {
        path: finding.path,
        line: name[0].line,
        name: words.phrase(name),
        key,
      })
    }
  }

  mentions
}

fn uncredited(mentions: [Mention], owners: [credits.Key], notices: Credits) -> List<Mention> {
  claim every mention in mentions {
    owners.has(mention.key) or notices.mention(mention.key) or result.has(mention)
  }

  // One holder may have thousands of files, so each is looked up once.
  keys = Set.of(mentions.map(mention => mention.key))
  absent = keys.filter(key => not owners.has(key) and not notices.mention(key))
  mentions.filter(mention => absent.has(mention.key))
}

fn has_checked_file(library: Rule, findings: [Finding], policy: Policy) -> Bool {
  findings.any(
    finding => finding.outcome is :checked(_) and policy.is_in_library(finding.path, library)
  )
}
