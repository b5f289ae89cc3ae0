# The Fish Who Talked
A poor man once found a gold fish in his net.

"Take me out of this net," said the fish, "and I will give you three things."

The man thought for a long time. "I would like a new net," he said, "and a good dinner, and someone to talk to."

The first two were easy. But the fish could not find anyone who wanted to talk to the man, because he only talked about the weather. So now the fish comes to the harbor every evening, and they talk about the weather together.
