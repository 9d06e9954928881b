Using your kettle

Thank you for choosing the Aurore café-style kettle. Read this
easy-to-follow guide before you use it, and keep it for later. The kettle is
meant for indoor use only.

Filling

Unplug the kettle first. Open the lid and add fresh, cold water up to the
built-in mark. Never fill it above the mark, or boiling water may spill.
Make sure that the lid is firmly closed.

Boiling

Set the kettle on its non-slip base and press the switch. The light goes out
when the water has boiled. Make sure that the lid is firmly closed. Do not
touch the stainless-steel body while it is hot.

Descaling

Unplug the kettle first. Add a descaler, e.g. Dr. Kalk, and leave it to work
for half an hour. Rinse the kettle twice, and boil one full load before you
drink from it. Never fill it above the mark, or boiling water may spill. Do
not touch the stainless-steel body while it is hot.
