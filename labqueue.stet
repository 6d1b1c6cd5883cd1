// Sends teaching assistants to benches during a programming lab.
