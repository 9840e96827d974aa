# A client sends a request's header and body in two writes, and waits for the reply.
latency 5

client write 100
client write 50
server read 150
server write 400
client read 400
