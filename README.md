# noticecheck

Checks the license notices in a source tree against reference texts. SPEC.md describes it.
