{
  "time_zone": "Europe/London",
  "hours": {
    "office": {"open": ["mon-fri 09:00-17:30", "sat 10:00-13:00"], "holidays": ["2027-12-25"]}
  },
  "names": {
    "ann": {"ring": ["sip:ann@10.0.0.11"], "backup": ["sip:+447700900123@10.0.0.2"]},
    "bob": {"ring": ["sip:bob@10.0.0.12"]},
    "cat": {"ring": ["sip:cat@10.0.0.13"], "forward": ["bob"]},
    "dev": {"ring": ["sip:dev@10.0.0.14"], "away": true},
    "101": {"ring": ["ann"]},
    "sales": {"ring": ["ann", "bob", "cat", "dev"], "backup": ["voicemail"]},
    "reception": {"ring": ["sales"], "hours": "office", "after_hours": ["voicemail"]},
    "voicemail": {"ring": ["sip:mailbox@10.0.0.3"]}
  }
}
