# Kiosk Screen Order

A full-screen terminal program for arranging an airport kiosk's check-in screens. So far it lists the screens in a plan file.

    stet build
    tmp/main plan.json
