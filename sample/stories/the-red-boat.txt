# The Red Boat
Every morning Nora walks down to the harbor with her dog. Her father has a small red boat there. It is old, but he loves it more than his house.

"Can I come with you today?" Nora asks.

Her father looks at the sky for a long time. "Yes," he says, "but you must help me with the net."

They go out past the big rocks. The sun is warm and the water is very blue. Nora pulls and pulls, and at last the net comes up. There are no fish in it. There is only one black shoe.

"That is my shoe!" says her father. "I lost it last summer."

They laugh all the way back to the harbor, and the dog sleeps in the sun.
