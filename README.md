# Office call redirector

A stateless SIP server on UDP, which tells phones where to try a call.
