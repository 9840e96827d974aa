# Two replies of nearly the same size. The first has four full segments and a tail, and goes
# straight through. The second has three and a tail, and stalls.
segment 1460
latency 5
client ack-delay 200

client write 80
server read 80
server write 5900
client read 5900

client write 80
server read 80
server write 5800
client read 5800
