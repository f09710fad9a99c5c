# Where a Video Gift Goes

A library that traces a viewer's virtual gift back to the coins that they bought, and forward
through tax, the store, the app, an agency and any co-hosts to the creator.
